# Reviews

## 2027-01-07, an independent review
Tried on the running server:
- 2,400 generated edits at the edge of 0, 1, 5 and 1,000 ppm, against a model in exact fractions. Every verdict and every mass in the sheet agreed, and no refusal changed anything.
- Odd ids, numbers, names, queries and JSON, repeated keys, password guessing, disabling a curator during an edit, a restart, and a connection to the database that's cut during an export, which gets 503 and no partial sheet.
- Sheets of 500,000 features (71 MB, 18 s) and of 5,000 with 200 adducts each (2 s), and twelve sheets at once. No search took a second, with 600,000 features stored.

### Bug, since fixed
**The sheet doesn't mark a name that spells a date or a time with letters.** Import and approve features named `SEPT2`, `MAR12`, `1-Mar`, `Jan 7, 2027` and `12:30 PM`. README.md says that a name that a spreadsheet would turn into a date gets a `'`, so the sheet should have `'SEPT2`. It has each name bare, and the people who build the library would see a date in its place. There's no spreadsheet on the machine that was used, but `stet doc csv.Writer.for_people` says that `MAR12` is read as a date.

### For the owner to decide
Each was tried, and none breaks SPEC.md. The most serious come first. The owner has since decided them all: 1, 2, 4 and 5 were changed, and the rest stand. NOTES.md has today's rules.
1. **The wrong peak can be approved as monoisotopic, if it's given no adduct.** Mark glucose's M+1 (182.074019) as monoisotopic, and label 181.070664 as [M+H]+ and 203.052609 as [M+Na]+. That's saved and can be approved, and the sheet then has a monoisotopic m/z of 182.074019 beside a neutral mass of 180.063388. With no adducts at all, it has no neutral mass. The alternative is that approval needs an adduct on the monoisotopic peak, which would keep features of an unknown ion off the sheet.
2. **An admin can't be shut out.** Starting with a new ADMIN_NAME adds a second admin, but disabling the first gets 403 `outranked`, and its token keeps working. So if an admin leaves or their password is stolen, only a change in the database stops them. The alternative is to let admins disable each other, so that a stolen account could also shut out the real one.
3. **Real isotopes other than carbon-13 are refused.** At 5 ppm, methionine's sulfur-34 peak (152.054122 over 150.058326) and its nitrogen-15 peak (151.055361) get `isotope_off_spacing`. The alternative is for an isotope to name its element.
4. **A misspelled filter is ignored.** `?staus=approved` returns every feature. The alternative is a 400.
5. **An edit with two empty lists and no `monoisotopic` clears the feature,** even an approved one, and no earlier revision is kept. The alternative is to require the null.
6. **Rows that another program breaks stay in use.** An approved feature whose isotope was changed in the database stays on the sheet, and rejecting it gets 500 until an edit repairs it. An adduct that the service doesn't know gives 500 for that feature and for its batch's whole sheet, and only the database can repair it. The alternative is to check each row on export, and name the feature at fault.
7. **Marked names differ from the stored ones,** as `'0012` does, so a program that matches the sheet's rows by name misses them. The alternative is a second sheet for programs, or an xlsx file, which would also keep a name such as `OKT3` from becoming a date in a spreadsheet that isn't in English.

## 2027-01-07, a second independent review, after clusters and corrections
**No bug found.** Tried on the running server:
- 1,164 generated clusters, with dimers, water losses, heavy atoms and isotopes of other ions, against a model in exact fractions. Each of 150 batches took the narrowest tolerance that the model allowed. Each of 402 narrower ones was refused, by naming the right feature, and every cell of every sheet agreed.
- 1,500 races of a correction, an import and two edits, on two servers. Either one edit or the correction won, never both, and each feature had its batch's tolerance.
- Corrections under 4 to 32 steady importers, by two admins at once, and while the server was killed or stopped. Each reached all of the batch's features or none.
- Odd bodies, ids, queries, account names and feature names, repeated idempotency keys, and corrections by a curator and a stranger.

### For the owner to decide
Each was tried, and none breaks SPEC.md. The most serious come first. The owner has since had 1 and 2 changed.
1. **A long correction can stall every other batch.** It takes about 14 imports or edits that are waiting for it on one server. With 16 importers on the batch being narrowed, opening a feature of another batch took 0.5 s if the first had 10,000 features, 7 s if it had 100,000, and 30 s if it had a million. With 12 importers it took 0.02 s. No answer was wrong, but the ticket says that other batches aren't affected, and README.md warns only of waits in the same batch. Also, a million features with three labels each took 41 to 60 s to narrow, where README.md gives 22 s for two each, and calls in that batch got 503 after 30 s. The alternative is to refuse those calls at once during a correction.
2. **Correcting 50 ppm to 5 can take a try for each feature that doesn't fit.** This is the open question in NOTES.md. Save `proton_gain` on 181070664 and `sodium_gain` on 203054049 at 50 ppm, and the correction gets 409, even once that feature is rejected. The refusal names one feature, and no search finds the others. A curator's repair is still judged at 50 ppm, so the same labels are saved again, and only the admin's next try shows that they don't fit. Meanwhile those that are approved stay on the sheet. The alternative is to list them all in the refusal, or to clear them.
3. **Labels that are wrong can reach the sheet, if their masses fit.** README.md or NOTES.md names each of these gaps, and all were approved at 5 ppm:
   - Glucose's M+1 (182.074019) as monoisotopic and [M+H]+, with 181.070664 left unassigned. The row's neutral mass is 181.066743, a dalton too high.
   - Diclofenac's chlorine-37 peak (298.021010 over 296.023960) as `34S`, although `37Cl` fits it exactly.
   - Three `81Br` atoms in a molecule of 180 Da, which they'd outweigh.

   The alternative is to warn the curator of a peak one spacing below the monoisotopic one, of an atom that fits better, or of atoms that are too heavy.
4. **An unknown ion with two charges can't have its carbon-13 peak labelled.** With no adduct, its charge is taken to be 1. So 400.501678 over 400.000000 gets `isotope_off_spacing`, and its M+2 at 401.003355 is saved and exported as M+1. The alternative is to let a peak have a charge without an adduct.

## 2027-01-07, a third independent review, of searches, upgrades and accounts
**No bug found.** It looked where the second review didn't, and that one's four points still stand. Tried on the running server:
- 2,000 generated searches of 3,000 features, with ties, extreme bounds and changing page sizes, against a plain list. All 13,528 pages agreed. With 360,000 features stored and the database's statistics out of date, no search took 0.2 s.
- Ten curators who edited and approved in a batch of 30,000 during corrections, stalled and abandoned downloads, and cuts of every connection to the database. No edit that got 200 was lost, and nothing deadlocked.
- An upgrade from a database that a release from before ranks and clusters (c77fb1c) had filled, by two copies that started at once. Its features, sheet, token and an idempotency key carried over, and that release then wouldn't start.
- 1,250 races of a correction, an edit and an import: beside the previous release (98550ee), on a database whose default is repeatable read or serializable, and with 1, 2 or 4 connections. The correction and an edit that didn't fit it never both won.
- 180 logins that raced a new password or a disabling on another server. No token outlived either. Also replacing an admin with a used name or a weak password, listing 1,163 accounts, and one idempotency key across features and curators.
- 87 odd names in the sheet, and an edit of 200 labelled peaks in indented JSON.

### For the owner to decide
Each was tried, and none breaks SPEC.md. The most serious come first. The owner has since had 1, 2 and 3 changed.
1. **A sheet of about 100 MB can't be exported at all.** With four adducts and six isotopes each, 200,000 approved features gave 61 MB in 14 s, but 300,000 and 400,000 got 500 `over_cpu`. With 198 of the longest isotope labels each, 5,500 features gave 107 MB, 6,000 got 500 `over_cpu`, and 7,000 got 507 `over_memory`. The first of those limits is on time, so a slower machine may meet it sooner. Both refusals say to ask for less, but the route has no filter or paging. README.md says that the sheet is built in memory, and gives no limit. It isn't counted as a bug, since the ticket speaks of thousands of features, and no partial sheet is sent. The alternative is to stream the sheet, or to state its limit.
2. **The sheet ignores a search's filters.** `approved.csv?min_mass=999999999999` returns every approved feature, as NOTES.md allows. A curator who copies a search's query could hand on more than they meant to. The alternative is a 400, as for a misspelt search.
3. **A feature that's imported wrongly keeps its name for good.** Import an m/z of `181`, meaning daltons. It can be approved as an unknown ion, and the sheet has 0.000181. Even once it's rejected, importing the right peaks under that name gets 409 `name_taken`. The alternative is to let a rejected feature give up its name, or to refuse an m/z that's lighter than a proton.
4. **The previous release can refuse an import during a correction.** README.md doesn't ask for its copies to be stopped. In 119 of 500 races one of them answered 409 and saved nothing, and where the body was read, it was `conflict`. A script that takes any 409 to mean "already imported" would skip that feature. This release never did so. The alternative is to say that corrections should wait until every copy is upgraded.
5. **A few unlikely names aren't marked in the sheet.** `$5` and `5%` get a `'`, but `£5`, `€5`, `#N/A` and `Monday, January 7, 2027` don't. README.md promises one for any name that a spreadsheet would turn into a number or a date. There was no spreadsheet on the machine to show whether these change, so they aren't counted as a bug. The alternative is an xlsx file.
