# Annotation Review Service

This is an HTTP service in which curators review metabolomics data before it goes into a compound library. They label the peaks that a mass spectrometer has found, and the service checks that the labels agree with the measured masses. It either saves an edit or names the peak that disagrees, and it exports the approved work as a CSV sheet.

- A **peak** is one signal, with an intensity and an **m/z**, which is an ion's mass divided by its charge.
- A **feature** is a cluster of peaks that should all come from one compound.
- A **batch** holds the features that were found across a set of runs. Its **tolerance** is how far apart two masses may be and still agree, in parts per million (ppm).
- A feature's **assignments** are the labels that a curator gives its peaks. One peak is **monoisotopic**, which means that its ion has only the lightest form of each atom. An **isotope** is a peak that's heavier than another by some neutrons. An **adduct** says what the molecule gained or lost to become an ion, and so implies the molecule's own **neutral mass**.
- A feature's **revision** goes up with each change. An edit names the revision that its curator saw, so nobody overwrites newer work.

Every mass and m/z is a whole number of **microdaltons**, or millionths of a dalton, so that the checks are exact. An m/z of 181.070664 is sent as `181070664`. Only the sheet has daltons.

## Reviewing a feature
You need Stet, Postgres 14 or later, and curl 7.82 or later. This builds the service, adds its first admin, and serves it at http://127.0.0.1:8080 on a development database:

```sh
ADMIN_NAME=root ADMIN_PASSWORD='choose a long password' stet run
```

The rest goes in another terminal, and expects that database to be new. First sign in, and define a command that sends your token:

```sh
token=$(curl -s 127.0.0.1:8080/login --json '{"name": "root", "password": "choose a long password"}' |
  sed 's/.*"token":"\([^"]*\)".*/\1/')
api() { route=$1; shift; curl -s -H "Authorization: Bearer $token" "127.0.0.1:8080$route" "$@"; echo; }
```

Add a batch, and import glucose as a feature with three peaks:

```sh
api /batches --json '{"name": "plasma", "tolerance_ppm": 5}'
api /batches/1/features --json '{"name": "glucose", "peaks": [{"mz": 181070664, "intensity": 9000},
  {"mz": 182074019, "intensity": 600}, {"mz": 203052609, "intensity": 4000}]}'
```
```json
{"id":1,"name":"plasma","tolerance_ppm":5}
{"id":1,"batch_id":1,"name":"glucose","tolerance_ppm":5,"status":"pending","revision":1,"neutral_mass":null,"peaks":[{"peak":1,"mz":181070664,"intensity":9000},{"peak":2,"mz":182074019,"intensity":600},{"peak":3,"mz":203052609,"intensity":4000}],"monoisotopic":null,"isotopes":[],"adducts":[]}
```

Peak 1 has gained a proton, peak 2 is its isotope, and peak 3 has gained sodium. This edit mistakes the sodium for potassium, so it gets 422 and changes nothing:

```sh
api /features/1/assignments -X PUT --json '{"revision": 1, "monoisotopic": 1,
  "isotopes": [{"peak": 2, "neutrons": 1}],
  "adducts": [{"peak": 1, "adduct": "proton_gain", "charge": 1},
              {"peak": 3, "adduct": "potassium_gain", "charge": 1}]}'
```
```json
{"error":"adducts_disagree","message":"peak 3 implies a neutral mass that's out of tolerance with another peak's","peak":3,"other_peak":1}
```

Each edit is a complete new set of assignments, so send them all again with the right adduct:

```sh
api /features/1/assignments -X PUT --json '{"revision": 1, "monoisotopic": 1,
  "isotopes": [{"peak": 2, "neutrons": 1}],
  "adducts": [{"peak": 1, "adduct": "proton_gain", "charge": 1},
              {"peak": 3, "adduct": "sodium_gain", "charge": 1}]}'
```
```json
{"id":1,"batch_id":1,"name":"glucose","tolerance_ppm":5,"status":"pending","revision":2,"neutral_mass":180063388,"peaks":[{"peak":1,"mz":181070664,"intensity":9000},{"peak":2,"mz":182074019,"intensity":600},{"peak":3,"mz":203052609,"intensity":4000}],"monoisotopic":1,"isotopes":[{"peak":2,"neutrons":1}],"adducts":[{"peak":1,"adduct":"proton_gain","charge":1},{"peak":3,"adduct":"sodium_gain","charge":1}]}
```

Approve that revision, and then find it by its status and mass:

```sh
api /features/1/status -X PUT --json '{"revision": 2, "status": "approved"}'
api '/batches/1/features?status=approved&min_mass=180000000&max_mass=181000000'
```
```json
{"id":1,"batch_id":1,"name":"glucose","tolerance_ppm":5,"status":"approved","revision":3,"neutral_mass":180063388,"peaks":[{"peak":1,"mz":181070664,"intensity":9000},{"peak":2,"mz":182074019,"intensity":600},{"peak":3,"mz":203052609,"intensity":4000}],"monoisotopic":1,"isotopes":[{"peak":2,"neutrons":1}],"adducts":[{"peak":1,"adduct":"proton_gain","charge":1},{"peak":3,"adduct":"sodium_gain","charge":1}]}
{"items":[{"id":1,"name":"glucose","status":"approved","revision":3,"neutral_mass":180063388}]}
```

Finally, export the batch's sheet:

```sh
api /batches/1/approved.csv
```
```csv
feature_id,name,revision,neutral_mass,monoisotopic_mz,monoisotopic_adduct,isotopes,other_adducts,other_isotopes
"1","glucose","3","180.063388","181.070664","[M+H]+","M+1 182.074019","[M+Na]+ 203.052609",""
```

## The API
| Route | Who | What it does |
|-|-|-|
| `POST /login` | anyone | Takes `name` and `password`, and returns a bearer `token` |
| `POST /logout` | curator | Ends the session |
| `PUT /password` | curator | Takes `old_password` and `new_password`, and returns a new `token` |
| `GET /curators`, `POST /curators` | admin | Lists the accounts, each with its `rank`, or adds a curator from `name` and `password` |
| `POST /curators/:id/disable`, `…/enable` | admin | Shuts out an account of a lower rank, or lets it back in |
| `POST /batches` | admin | Adds a batch, with a unique `name` and a `tolerance_ppm` from 0 to 1,000 |
| `PUT /batches/:id/tolerance` | admin | Corrects the batch's `tolerance_ppm`, from 0 to 1,000, and returns the batch |
| `GET /batches` | curator | Lists the batches |
| `POST /batches/:id/features` | admin | Imports a feature, with a `name` that's unique in the batch, and 1 to 200 `peaks`, each with an `mz` of 1,000,000 to 100,000,000,000 microdaltons. They're numbered from 1 |
| `GET /batches/:id/features` | curator | Searches by `status`, by neutral mass (`min_mass`, `max_mass`) and by any one peak's m/z (`min_mz`, `max_mz`). Bounds are inclusive. Any name but those, `after` and `limit` is refused |
| `GET /features/:id` | curator | Returns the feature, with its peaks, assignments and `revision` |
| `PUT /features/:id/assignments` | curator | Replaces the assignments, makes a new revision and sets the status to `pending`, even if they're the same as before. It needs all of `revision`, `monoisotopic`, `isotopes` and `adducts`. To clear them, send a null and two empty lists |
| `PUT /features/:id/status` | curator | Takes a `revision`, and a `status` of `pending`, `approved` or `rejected`. Approval needs a monoisotopic peak, which has to have an adduct if any peak does |
| `GET /batches/:id/approved.csv` | curator | Returns the sheet, with a row for each approved feature. It takes no filters, so any name in its query is refused |

An admin can do all that a curator can. Batches and search results come up to 100 at a time: pass a page's `next` as `after`. To retry an edit or an import safely, send an `Idempotency-Key` header.

A refusal has an `error` and a `message`:

| Status | `error` | It also has |
|-|-|-|
| 400 | `bad_request`, for a field that's missing or wrong | The `field` |
| 400 | `unknown_name` | `field`, the first name that a search, the sheet or a body doesn't take |
| 403 | `outranked`, for disabling or enabling an account whose rank is as high as the caller's | |
| 409 | `stale_revision` | The current `revision` |
| 409 | `feature_out_of_tolerance`, for a correction that a saved feature doesn't fit | The first such `feature_id`, its `peak`, and the `other_peak` that it was compared with. `misfit_count` is how many features don't fit, and `misfits` has those three fields for each of the first 1,000, by rising id |
| 422 | `unknown_peak`, `repeated_peak`, `no_monoisotopic_peak`, `isotope_has_adduct`, `too_few_neutrons`, `no_neutral_mass` | `peak` |
| 422 | `isotope_without_ion`, `monoisotopic_is_isotope`, `isotope_off_spacing` | The isotope as `peak`, and the `other_peak` that it's an isotope of |
| 422 | `adducts_disagree` | `peak`, and the `other_peak` that it was compared with |
| 422 | `nothing_to_approve` | |
| 422 | `monoisotopic_needs_adduct` | The monoisotopic `peak` |
| 503 | `being_corrected`, for a call that can't wait for its batch's correction | |

## Labels
An adduct is `proton_gain`, `sodium_gain`, `potassium_gain`, `ammonium_gain`, `proton_loss`, `chloride_gain`, `formate_gain` or `acetate_gain`. Its `charge` is 1 to 20 with no sign, and the ion has the adduct that many times, so `proton_loss` with 2 is [M-2H]2-. It may have 1 to 3 `molecules` and 0 to 3 `water_losses`. It implies the neutral mass ((m/z − the adduct's shift) × charge + 18010565 × `water_losses`) ÷ `molecules`, to the nearest microdalton, and a half goes up. Every check and search goes by that rounded mass.

An isotope has 1 to 100 `neutrons` in all, and no adduct of its own. It's an isotope of the monoisotopic peak, unless `of` names another peak, which has to have an adduct. `heavy` counts its heavy atoms other than carbon, 1 to 100 of each, and any other neutrons are carbon-13's. NOTES.md says how spacing and tolerance are measured.

| Atom | `15N` | `18O` | `34S` | `37Cl` | `41K` | `81Br` |
|-|-|-|-|-|-|-|
| Neutrons | 1 | 2 | 2 | 2 | 2 | 2 |
| Adds | 997035 | 2004245 | 1995796 | 1997050 | 1998119 | 1997952 |

The first four of these are from glucose's cluster, and the last is from diclofenac's.

| An edit's entry | Its column in the sheet | Written as |
|-|-|-|
| `{"peak": 5, "adduct": "proton_gain", "charge": 1, "molecules": 2}` | `other_adducts` | `[2M+H]+ 361.134052` |
| `{"peak": 6, "adduct": "proton_gain", "charge": 1, "water_losses": 1}` | `other_adducts` | `[M+H-H2O]+ 163.060099` |
| `{"peak": 2, "neutrons": 1}` | `isotopes` | `M+1 182.074019` |
| `{"peak": 4, "neutrons": 1, "of": 3}` | `other_isotopes` | `M+1 204.055964 of [M+Na]+ 203.052609` |
| `{"peak": 3, "neutrons": 3, "heavy": {"37Cl": 1}}` | `isotopes` | `M+3 (13C 37Cl) 297.009813` |

A field that an edit leaves out goes back to its default, and a reply leaves out any that's at its default. That includes an empty `heavy`, and an `of` that's the monoisotopic peak.

**A label doesn't identify an element where the tolerance is too wide to tell two apart.** It's saved if it fits, even if another would fit too. At 5 ppm, a singly charged peak that's exactly at 34S's spacing also passes as 37Cl from m/z 251 up, and one at 41K's passes as 81Br from m/z 34 up.

## The sheet
The sheet has a row for each approved feature, with its masses in daltons to six places.

It's made to be opened in a spreadsheet, so a name gets a `'` if one is likely to run it as a formula or turn it into a number or a date. `0012` is written as `'0012`, `SEPT2` as `'SEPT2`, `181.0706/35.2` as `'181.0706/35.2` and `a;=b` as `a;'=b`, while `12` and `M181T35` are left alone. The stored name doesn't change, so a program that reads the sheet should match rows by `feature_id`.

**Those marks are a best guess** at how a spreadsheet in English reads a name. `£5`, `€5`, `#N/A` and `Monday, January 7, 2027` get none, and a spreadsheet in another language may take `OKT3` for a date.

A sheet is written to a temporary file, and its download begins once that's whole. So an export that fails gets an error status, or a download that's shorter than its `Content-Length`. One of 12,000 features with 198 long isotope labels each was 189 MB and took 10 s, and one of 400,000 with four adducts and six isotopes each took 16 s. Memory sets no limit, but these do:
- **Disk space.** TMPDIR needs room for all the sheets that are being written or downloaded, or an export gets 507. Each one's space is given back when it ends, however it ends.
- **Time.** A sheet has ten minutes to be written, and an hour in all with its download. A download that stalls for a minute is cut off. Any proxy has to wait long enough for the first byte.
- **Sheets at once.** A server writes four at a time, or a quarter of SQL_POOL, and others wait their turn within their ten minutes. Downloads don't count toward those four.

## Correcting a tolerance
If a batch was given the wrong tolerance, an admin can correct it:

```sh
api /batches/1/tolerance -X PUT --json '{"tolerance_ppm": 8}'
```
```json
{"id":1,"name":"plasma","tolerance_ppm":8}
```

The batch and all of its features then have that tolerance, and edits are judged by it. Features keep their assignments, status and revision.

Saved assignments always have to be within tolerance. So **a narrower tolerance is refused if one of the batch's features doesn't fit it,** whatever that feature's status, and nothing changes. The refusal counts those features, and lists the first 1,000. Have a curator edit each so that it would fit, or clear its assignments, and then try again. Rejecting it isn't enough.

While a batch is being corrected:
- **Up to four of its imports and changes wait on each server,** and then go through. Any more get 503 `being_corrected` with a `Retry-After` header, and so does one that has waited 30 s. They've changed nothing, so send them again.
- Other corrections of it wait their turn, within their own two minutes. Opening its features, searching it and exporting it don't wait.
- Other batches and signing in carry on, however many callers wait. Only the correction keeps one of its server's connections, of which 14 are for such work unless SQL_POOL says otherwise.
- A correction is never saved after its admin has been shut out. So ending the session that sent it waits for it, whether by a logout, a new password or a disabling. Stop that admin's other imports and edits first, since they'd wait too, and each would keep a connection.

A correction has two minutes. The times for a narrowing are rough: one took 4 s for 100,000 features with seven adducts each, and 2.5 s for 5,000 with 200 each. A million with two each took 22 s, but a review measured 41 to 60 s for a million with three labels each. Widening is quicker.

## Deploying it
`stet release` builds the program to deploy. Any number of copies can share one database. They read these settings from the environment:

| Setting | What it's for |
|-|-|
| DATABASE_URL | The address of the Postgres database |
| HOST, PORT | Where the server listens, which is 127.0.0.1:8080 by default |
| HOSTS | The names that it answers to |
| SQL_POOL | How many connections it may open to the database, which is 16 by default |
| TMPDIR | The folder that it writes sheets in, which is /tmp by default |
| ADMIN_NAME, ADMIN_PASSWORD, ADMIN_RANK | The admin that it adds as it starts |

### Replacing an admin
A start adds the admin in ADMIN_NAME, unless an account has that name already. Their rank is ADMIN_RANK, a whole number from 1 to 100, or 1 if that's unset or empty. Any other value stops the service from starting, even if that start would add nobody. Curators have rank 0. A rank never changes, and only decides whom an admin may disable or enable.

To shut out an admin who has left, or whose password is stolen:
1. Restart the service with an ADMIN_NAME that no account has, a new ADMIN_PASSWORD, and an ADMIN_RANK above theirs. Go up by one, since nobody can shut out an admin of rank 100.
2. Sign in as the new admin, and find the old one's `id` in `GET /curators`, which also gives each `rank`.
3. Call `POST /curators/:id/disable`. Their tokens stop working, and restarting with their name doesn't let them back in.
4. List the accounts again. Disable any that they shouldn't have added or enabled, and enable any that they shouldn't have disabled.

### Upgrading
A new release migrates the database as it starts, and stored features stay as they are.
- **Corrections should wait until every copy is upgraded.** A review saw the release from before corrections answer an import with 409 `conflict` during one. And on a copy from before 503 `being_corrected`, callers who wait for a correction can hold up other batches.
- **Stop any copies from before dimers, water losses and heavy atoms could be labelled,** and only then start this release. They'd show a dimer as one molecule. They won't start on the database again.
- An earlier release may have approved a feature with adducts only on peaks other than the monoisotopic one. That feature stays on the sheet until it's changed, and its row has a `neutral_mass` and no `monoisotopic_adduct`.
- An earlier release may have imported an m/z under a dalton. That feature works like any other.

## What's proved
These hold for every edit and every change of status:
- An edit at the current revision is accepted exactly if it keeps these rules, whose arithmetic never overflows:
  - It names only the feature's own peaks, and none twice in one list.
  - If it assigns anything, one peak is monoisotopic.
  - Each isotope belongs to that peak or to one with an adduct, and is above it at its spacing, within tolerance. It has enough neutrons for its heavy atoms, has no adduct, and isn't monoisotopic. So no isotope belongs to another.
  - Each adduct's m/z is above its shift. With their molecules and water losses, the adducts imply rounded neutral masses that are positive and agree pairwise, within tolerance.
- An edit that breaks one is refused by naming a peak, and what the refusal says of that peak is true. That includes which peak it's an isotope of.
- A change of status at the current revision is accepted, unless it approves a feature that has no monoisotopic peak, or has adducts only on other peaks. The refusal says which, and in the second case names the monoisotopic peak.
- No approval is accepted for a feature that has a neutral mass, unless its monoisotopic peak implies exactly that mass. That assumes that the feature's rows are as this service saved them.
- A change against any other revision is refused, and each accepted change raises the revision by one.
- A saved edit replaces all the assignments with just those in the request, and leaves the feature pending. A change of status sets the one in the request, and leaves the assignments alone.
- A refused change leaves the feature as it was, and isn't treated as saved.
- Once a change has its batch's lock, it makes exactly one attempt to update the feature. If that's refused, it runs no further statement.
- No change alters a feature's name, its batch, its tolerance, or a peak's m/z or intensity.
- A feature's neutral mass is the one that its monoisotopic peak implies, or else the smallest that another does. It's within tolerance of what each of its adducts implies.

Those rules don't show that the right peak is monoisotopic, only that the labels agree. Nor do they cover the approvals of earlier releases, which "Upgrading" describes.

These hold for every correction of a tolerance:
- A narrower tolerance is saved only after a check of the batch's features. It's refused exactly if a feature fails that check, and then nothing is written. The check counts exactly the features that fail it. That the check covers every feature is only tested.
- A feature passes the check exactly if its assignments keep the rules above at the tolerance that was sent.
- A feature that keeps those rules also keeps them at any wider tolerance, so widening needs no check.

These hold for the whole service:
- No import adds a peak whose m/z is under a dalton.
- Only four things write to the database: adding a batch, correcting its tolerance, importing a feature and changing a feature. That leaves out the libraries' own writes, such as accounts and sessions.
- Each route in the API's table asks for the caller that it gives, and `GET /healthz` is open to anyone. Any other route would need an admin.

## What's only tested
The proofs don't cover these, and tests do:
- **The database.** The proofs start from a feature that has been loaded, and end with the one that's to be saved. Locking, loading and saving it are tested with curators who race, simulated failures and two real servers, and by comparing generated edits with a plain list.
- **Importing.** A new feature has the peaks that were sent, its batch's tolerance and no assignments.
- **Correcting.** The tolerance that was sent reaches the batch and each of its features, and nothing else changes. No import or edit slips past its locks, and a refusal counts and lists the right features, with their peaks. The tests also cover who waits for a correction, who's turned away, a logout during one, and that no other batch is held up. They include races and simulated failures.
- **The constants.** The proofs take the masses of the adducts, water, carbon-13 and the other heavy atoms as given, and each atom's neutrons. They're tested against atomic masses.
- **HTTP.** This covers parsing a request, writing a reply and its status code, and retrying under an idempotency key.
- **Signing in.** The service finds out who the caller is, and whether they're an admin.
- **Ranks.** An admin disables or enables only accounts of a lower rank, and a start gives its rank only to a new account.
- **Blame.** NOTES.md says which of two disagreeing peaks is named, and which of an edit's several faults. The named peak may be the right one, and the other the mistake.
- **Reading.** This covers opening a feature, searching, paging and the sheet. The sheet has only approved features, with the assignments that were approved, and shows each of their isotopes once, with its ion. A failed export never looks complete.

Only this service should write to its tables. In case another program does, these are checked as it runs:
- Each save checks the rules about assignments again. A feature whose rows break one gets 500 for any change of status, until an edit repairs it. Reads and the sheet don't check them, so if it was approved it stays on the sheet.
- The database's keys refuse a second monoisotopic peak, any other assignment without one, an `of` that names a peak with no adduct, and a feature whose tolerance isn't its batch's.

## Working on the code
NOTES.md lists the rules that must always hold. These are the modules in src/, where main.stet starts the server:

| Job | Modules |
|-|-|
| Stating the rules that the checks are proved against | rules |
| Checking and applying a change, with no database | chemistry, assignments, feature |
| Answering the routes | accounts, batches, importing, review, search, sheet, tolerance |
| Reading requests and writing replies | assignments_edit, query_names, feature_replies, refusals |
| Storing and querying features | database, feature_store, narrowing, sheet_query |
| Keeping a correction apart from other work | batch_locks, waiting, waiting_routes |

`stet prove` proves the claims. `stet test` runs the tests that are beside the modules, and those in src/scenes/, which call the whole server and have a file for each subject. With `--scripts`, it also runs the scripts in test/ on the built server, which need Python and psql. The scripts in slow/ take longer, so run each by hand, on an empty database:

```sh
stet build
DATA=$(mktemp -d) PORT=8100 PROGRAM=tmp/main kit/bin/with-database slow/busy_batch.py
```
