# Reviews

## 2027-01-07, an independent review
Tried on the running server:
- 2,400 generated edits at the edge of 0, 1, 5 and 1,000 ppm, against a model in exact fractions. Every verdict and every mass in the sheet agreed, and no refusal changed anything.
- Odd ids, numbers, names, queries and JSON, repeated keys, password guessing, disabling a curator during an edit, a restart, and a connection to the database that's cut during an export, which gets 503 and no partial sheet.
- Sheets of 500,000 features (71 MB, 18 s) and of 5,000 with 200 adducts each (2 s), and twelve sheets at once. No search took a second, with 600,000 features stored.

### Bug, since fixed
**The sheet doesn't mark a name that spells a date or a time with letters.** Import and approve features named `SEPT2`, `MAR12`, `1-Mar`, `Jan 7, 2027` and `12:30 PM`. README.md says that a name that a spreadsheet would turn into a date gets a `'`, so the sheet should have `'SEPT2`. It has each name bare, and the people who build the library would see a date in its place. There's no spreadsheet on the machine that was used, but `stet doc csv.Writer.for_people` says that `MAR12` is read as a date.

### For the owner to decide
Each was tried, and none breaks SPEC.md. The most serious come first. The owner has since decided them all: 1, 2, 4 and 5 were changed, and the rest stand. NOTES.md has today's rules.
1. **The wrong peak can be approved as monoisotopic, if it's given no adduct.** Mark glucose's M+1 (182.074019) as monoisotopic, and label 181.070664 as [M+H]+ and 203.052609 as [M+Na]+. That's saved and can be approved, and the sheet then has a monoisotopic m/z of 182.074019 beside a neutral mass of 180.063388. With no adducts at all, it has no neutral mass. The alternative is that approval needs an adduct on the monoisotopic peak, which would keep features of an unknown ion off the sheet.
2. **An admin can't be shut out.** Starting with a new ADMIN_NAME adds a second admin, but disabling the first gets 403 `outranked`, and its token keeps working. So if an admin leaves or their password is stolen, only a change in the database stops them. The alternative is to let admins disable each other, so that a stolen account could also shut out the real one.
3. **Real isotopes other than carbon-13 are refused.** At 5 ppm, methionine's sulfur-34 peak (152.054122 over 150.058326) and its nitrogen-15 peak (151.055361) get `isotope_off_spacing`. The alternative is for an isotope to name its element.
4. **A misspelled filter is ignored.** `?staus=approved` returns every feature. The alternative is a 400.
5. **An edit with two empty lists and no `monoisotopic` clears the feature,** even an approved one, and no earlier revision is kept. The alternative is to require the null.
6. **Rows that another program breaks stay in use.** An approved feature whose isotope was changed in the database stays on the sheet, and rejecting it gets 500 until an edit repairs it. An adduct that the service doesn't know gives 500 for that feature and for its batch's whole sheet, and only the database can repair it. The alternative is to check each row on export, and name the feature at fault.
7. **Marked names differ from the stored ones,** as `'0012` does, so a program that matches the sheet's rows by name misses them. The alternative is a second sheet for programs, or an xlsx file, which would also keep a name such as `OKT3` from becoming a date in a spreadsheet that isn't in English.
