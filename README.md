# Annotation Review Service

An HTTP service in which curators review the adduct and isotope assignments of metabolomics features. Each edit is a feature's complete new set of assignments, which the service either saves or refuses, naming the peak that disagrees. Approved features are exported as a CSV sheet. The data is in Postgres 14 or later, which any number of copies can share.

## Running it

    export ADMIN_NAME=root ADMIN_PASSWORD='choose a long password'
    stet run

That builds it, and serves it at http://127.0.0.1:8080 on a development database. `stet release` builds a program to deploy, which also reads DATABASE_URL, HOST, PORT and HOSTS (the names that it answers to).

    token=$(curl -s 127.0.0.1:8080/login --json "{\"name\": \"$ADMIN_NAME\", \"password\": \"$ADMIN_PASSWORD\"}" |
      sed 's/.*"token":"\([^"]*\)".*/\1/')
    api() { path=$1; shift; curl -s -H "Authorization: Bearer $token" "127.0.0.1:8080$path" "$@"; echo; }

    api /batches --json '{"name": "plasma", "tolerance_ppm": 5}'
    api /batches/1/features --json '{"name": "glucose", "peaks": [{"mz": 181070664, "intensity": 9000},
      {"mz": 182074019, "intensity": 600}, {"mz": 203052609, "intensity": 4000}]}'
    api /features/1/assignments -X PUT --json '{"revision": 1, "monoisotopic": 1,
      "isotopes": [{"peak": 2, "neutrons": 1}],
      "adducts": [{"peak": 1, "adduct": "proton_gain", "charge": 1}, {"peak": 3, "adduct": "sodium_gain", "charge": 1}]}'
    api /features/1/status -X PUT --json '{"revision": 2, "status": "approved"}'
    api '/batches/1/features?status=approved&min_mass=180000000&max_mass=181000000'
    api /batches/1/approved.csv

## The API
Every mass and m/z is a whole number of microdaltons, except in the sheet, which has daltons to six places.

| Route | Who | What it does |
|-|-|-|
| `POST /login` | anyone | Takes `name` and `password`, and returns a bearer `token` |
| `POST /logout` | curator | Ends the session |
| `PUT /password` | curator | Takes `old_password` and `new_password`, and returns a new `token` |
| `GET /curators`, `POST /curators` | admin | Lists the accounts, or adds one from `name` and `password` |
| `POST /curators/:id/disable`, `…/enable` | admin | Shuts a curator out, or lets them back in |
| `POST /batches` | admin | Adds a batch, with a unique `name` and a `tolerance_ppm` from 0 to 1,000 |
| `GET /batches` | curator | Lists the batches |
| `POST /batches/:id/features` | admin | Imports a feature, with a `name` that's unique in the batch, and 1 to 200 `peaks` of m/z up to 100,000. They're numbered from 1 |
| `GET /batches/:id/features` | curator | Searches by `status`, by neutral mass (`min_mass`, `max_mass`) and by any one peak's m/z (`min_mz`, `max_mz`). Bounds are inclusive |
| `GET /features/:id` | curator | Returns the feature, with its peaks, assignments and `revision` |
| `PUT /features/:id/assignments` | curator | Replaces the assignments, and sets the status to `pending`. To clear them, send a null and two empty lists |
| `PUT /features/:id/status` | curator | Sets `pending`, `approved` or `rejected`. Approval needs a monoisotopic peak |
| `GET /batches/:id/approved.csv` | curator | Returns the sheet, with a row for each approved feature |

An admin can do all that a curator can. Batches and search results come up to 100 at a time: pass a page's `next` as `after`. To retry an edit or an import safely, send an `Idempotency-Key` header.

An adduct is `proton_gain`, `sodium_gain`, `potassium_gain`, `ammonium_gain`, `proton_loss`, `chloride_gain`, `formate_gain` or `acetate_gain`. Its `charge` is 1 to 20 with no sign, and the ion has the adduct that many times, so `proton_loss` with 2 is [M-2H]2-. An isotope has 1 to 100 `neutrons`. NOTES.md says how spacing and tolerance are measured.

The sheet is made to be opened in a spreadsheet, so a name that one would run as a formula or turn into a number or a date gets a `'`. `0012` is written as `'0012`, `181.0706/35.2` as `'181.0706/35.2` and `a;=b` as `a;'=b`, while `12` and `M181T35` are left alone. The stored name doesn't change, so a program that reads the sheet should match rows by `feature_id`.

A refusal has an `error` and a `message`:

| Status | `error` | It also has |
|-|-|-|
| 409 | `stale_revision` | The current `revision` |
| 422 | `unknown_peak`, `repeated_peak`, `no_monoisotopic_peak`, `isotope_has_adduct`, `no_neutral_mass` | `peak` |
| 422 | `isotope_off_spacing`, `adducts_disagree` | `peak`, and the `other_peak` that it was compared with |
| 422 | `nothing_to_approve` | |

## What's proved
These hold for every feature and every change, as values in memory:
- An edit at the current revision is accepted exactly if it keeps the rules: any assignments include one monoisotopic peak, each isotope is above that peak at its spacing within tolerance and has no adduct, and the adducts imply positive neutral masses that agree pairwise. That check never overflows.
- When the check refuses an edit, the peak that it names is wrong in the way that it says.
- A refused change leaves the feature as it was, and no change alters a peak's m/z or intensity.
- A change against any other revision is refused, and each accepted change raises the revision by one.
- A change leaves a feature approved only if it's an approval, and an approval doesn't alter the assignments.
- A feature's neutral mass is within tolerance of what each of its adducts implies.

## What's only tested, or checked as it runs
- Locking, loading and saving a feature are tested, with curators who race, simulated failures and two real servers. The three rules about assignments are also checked on every save.
- The table of adduct masses and the neutron spacing, which the proofs take as given, are tested against atomic masses.
- Reading a request (including finding a repeated peak), which of two disagreeing peaks gets the blame, replies, importing, searching, the sheet and signing in are tested.

The sheet is built in memory. One of 100,000 features with five adducts each was 14 MB, and took 2.5 s.
