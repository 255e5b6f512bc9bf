# Notes

## Open questions
- **May a correction be saved after its admin has been shut out?** For now it can't, which keeps rule 8. So a logout, a new password or a disabling that ends the session of a running correction waits for it, and so do that admin's writes under a session that's being ended. Those do keep connections, so about 13 at once on one server would hold up other batches until the correction ends, despite rule 13. The alternative is to end the session at once, and let the correction finish anyway.

## What must always hold
1. A saved feature with any assignments has exactly one monoisotopic peak.
2. Each saved isotope sits at its spacing, within tolerance, above the monoisotopic peak or a peak with an adduct. No isotope belongs to another isotope, and the monoisotopic peak is never one.
3. All of a feature's adducts, with dimers and water losses, imply neutral masses that differ pairwise by no more than the tolerance.
4. A refused edit or approval leaves the feature as it was.
5. An edit made against an older revision is refused, and never overwrites a newer one.
6. The sheet has only approved features, with the assignments that were approved. It shows each approved isotope once, with the ion that it belongs to.
7. Nobody reads or changes a feature without signing in.
8. Only an admin lists, adds, disables or enables accounts, adds a batch, changes its tolerance or imports a feature.
9. No approval is accepted for a feature that has a neutral mass, unless its monoisotopic peak implies exactly that mass.
10. Nobody disables or enables an account whose rank is as high as their own.
11. Every feature has its own batch's tolerance, even one that's imported while it's being corrected.
12. A refused narrowing changes nothing, and counts exactly the features that don't fit.
13. Callers who wait for one batch's correction never hold up another batch, except as the open question says. No call is turned away for a correction unless it's of its own batch.
14. An export that fails never looks like a complete sheet.

## Other rules
- An isotope's spacing is the sum of what its heavy atoms add, and carbon-13 adds 1.003355 Da. It's measured from the peak that it's an isotope of, and divided by the charge of that peak's adduct, or by 1 if that peak has none.
- The tolerance is in parts per million of the smaller of two neutral masses, and of the m/z at which an isotope is expected. A difference of exactly the tolerance passes.
- An isotope peak can't have an adduct. It's the same ion as the peak that it's an isotope of.
- Isotopes are judged after the adducts, one at a time in the order sent. Of one isotope's faults, the first of these is named: `isotope_without_ion`, `monoisotopic_is_isotope`, `too_few_neutrons`, `isotope_off_spacing`. An unknown `of`, and `isotope_has_adduct`, come before all of those and the adducts' masses.
- The monoisotopic peak as an isotope of itself gets `isotope_off_spacing`, with or without `of`. Any other peak as an isotope of itself gets `isotope_without_ion`.
- A null `of` stands for the monoisotopic peak. A null `molecules`, `water_losses` or `heavy` gets 400, and so does an atom that's given twice. The order of `heavy`'s atoms in a reply means nothing.
- Nothing checks that a molecule has the atoms or the water that its labels name.
- A search goes by neutral mass, by the m/z of any peak, or by both. A feature with no adduct has no neutral mass, so no bound on that finds it.
- The sheet is for people, in a spreadsheet. So a name that one would change or run is marked there, and `0012` becomes `'0012`.
- An admin imports the features and adds the curators. Every curator may work on every batch.
- Only this service writes to its tables, so rows that another program breaks need no more handling than README.md describes.
- The curator who edited a feature may also approve it.
- Assignments with adducts only on peaks other than the monoisotopic one can be saved, and set to pending or rejected, but not approved. If they're approved already, they keep that status until someone changes the feature.
- A feature with a monoisotopic peak and no adducts is an unknown ion. It can be approved, and its row has no neutral mass.
- Saving assignments makes a new revision and sets the status to pending, even if they're the same as before.
- A refusal names one peak. Of adducts that disagree, that's the one that disagrees with the most others. A tie spares the monoisotopic peak, and then picks the highest number.
- A peak that's twice in one list is refused, even if the entries agree, and before the feature or its revision is looked at.
- An edit that leaves out one of its own four fields gets 400 `bad_request`, before the feature or its revision is looked at. `field` is the first that's missing of `revision`, `monoisotopic`, `isotopes` and `adducts`.
- An adduct's m/z has to be above its shift, whatever water it has lost, and its neutral mass has to be above zero once it's rounded. Every other rule goes by that rounded mass.
- Two peaks may have the same neutron count or the same adduct, and a feature may mix positive and negative ions.
- A batch's or a feature's name has 1 to 200 characters, and no NUL.
- Only an import's m/z has to be a dalton or more. A feature that an earlier release stored with a lower one works like any other.
- A feature's peaks never change, and neither a batch nor a feature can be deleted. Reject a feature that's wrong.
- A correction of a batch's tolerance isn't an edit, so its features keep their assignments, status and revision.
- A narrower tolerance is refused if any of the batch's features has assignments that don't fit it, even a pending or a rejected one. A correction never clears a curator's work.
- A feature's neutral mass is the one that its monoisotopic peak implies. If that peak has no adduct it's the smallest that another implies, and with no adducts there's none.
- A search refuses a name that it doesn't know, even one that's empty or has no value, before it looks at any value or at whether the batch exists. Its names are in lower case. The sheet reads its query in the same way, and knows no names. A stray `?` or `&` is ignored, and so are unknown names in other routes' queries.
- Rank changes nothing that an admin may do, except whom they disable or enable. No request sets one.
- An empty ADMIN_RANK counts as unset, as any empty setting does. A wrong one stops the service even if that start would add nobody.
- Enabling an account doesn't bring back its old tokens.
- Nobody can reset a forgotten password. An admin disables that curator's account and adds another.
