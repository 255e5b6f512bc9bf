# Notes

## What must always hold
1. A saved feature with any assignments has exactly one monoisotopic peak.
2. Each saved isotope sits at its spacing, within tolerance, above the monoisotopic peak or a peak with an adduct. No isotope belongs to another isotope, and the monoisotopic peak is never one.
3. All of a feature's adducts, with dimers and water losses, imply neutral masses that differ pairwise by no more than the tolerance.
4. A refused edit or approval leaves the feature as it was.
5. An edit made against an older revision is refused, and never overwrites a newer one.
6. The sheet has only approved features, with the assignments that were approved. It shows each approved isotope once, with the ion that it belongs to.
7. Nobody reads or changes a feature without signing in.
8. Only an admin lists, adds, disables or enables accounts, adds a batch, changes its tolerance or imports a feature. A correction is never saved after its admin has been shut out.
9. No approval is accepted for a feature that has a neutral mass, unless its monoisotopic peak implies exactly that mass.
10. Nobody disables or enables an account whose rank is as high as their own.
11. Every feature has its own batch's tolerance, even one that's imported while it's being corrected.
12. A refused narrowing changes nothing, and counts exactly the features that don't fit.
13. No call is turned away for another batch's correction, and callers who wait for one batch's correction never hold up another batch, with one exception. To keep rule 8, a logout, a new password or a disabling that ends the session of a running correction waits for it, and so do that admin's writes under a session that's being ended. Each of those keeps a connection to the database, so about 13 at once on one server hold up other batches until the correction ends.
14. An export that fails never looks like a complete sheet.

## Other rules

### Assignments
- An isotope's spacing is the sum of what its heavy atoms add, and carbon-13 adds 1.003355 Da. It's measured from the peak that it's an isotope of, and divided by the charge of that peak's adduct, or by 1 if that peak has none.
- The tolerance is in parts per million of the smaller of two neutral masses, and of the m/z at which an isotope is expected. A difference of exactly the tolerance passes.
- Two peaks may have the same neutron count or the same adduct, and a feature may mix positive and negative ions. Nothing checks that a molecule has the atoms or the water that its labels name.
- A feature with a monoisotopic peak and no adducts is an unknown ion. It can be approved, but it has no neutral mass, so that cell of its row is empty and no search by neutral mass finds it.
- A null `of` stands for the monoisotopic peak. A null `molecules`, `water_losses` or `heavy` gets 400, and so does an atom that's given twice. The order of `heavy`'s atoms in a reply means nothing.

### Which fault a refusal names
- An edit that lacks a field, or has a peak twice in one list, is refused before the feature or its revision is looked at. `field` is the first that's missing of `revision`, `monoisotopic`, `isotopes` and `adducts`. A repeated peak is refused even if its entries agree.
- An unknown `of`, and `isotope_has_adduct`, come before the adducts' masses. The isotopes are judged after those, one at a time in the order sent. Of one isotope's faults, the first of these is named: `isotope_without_ion`, `monoisotopic_is_isotope`, `too_few_neutrons`, `isotope_off_spacing`.
- The monoisotopic peak as an isotope of itself gets `isotope_off_spacing`, with or without `of`. Any other peak as an isotope of itself gets `isotope_without_ion`.
- Of adducts that disagree, the one that disagrees with the most others is named. A tie spares the monoisotopic peak, and then picks the highest number.
- A search or the sheet refuses a name that it doesn't take, even one that's empty, has no value or isn't in lower case, before it looks at any value or at whether the batch exists. A stray `?` or `&` is ignored, and so are unknown names in other routes' queries.

### Batches, features and accounts
- A batch's or a feature's name has 1 to 200 characters, and no NUL.
- Neither a batch nor a feature can be deleted. Reject a feature that's wrong.
- Every curator may work on every batch, and may approve their own edit.
- Enabling an account doesn't bring back its old tokens.
- Nobody can reset a forgotten password. An admin disables that curator's account and adds another.
