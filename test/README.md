# The package's tests

| Folder | What it has | How to run it |
|-|-|-|
| tests/ | Tests of the public calls' answers, by examples and against a plain model. A few tests of private code sit beside it, in src/. | `stet test` |
| test/ | Scripts, which are built as programs so that they can use real time and large data. | `stet test --scripts` |
| slow/ | A script that takes too long for the gate. | `slow/release.sh` |

The gate, .ci/run, proves the claims and runs the first two.

## Which script is for what
| Script | What it checks |
|-|-|
| family_size.stet | Chosen small changes and batches take about as long with 50,000 children as with 10. |
| any_change.stet | So does each kind of value in each field of a shop, if it's refused or gives few writes. |
| frozen_copies.stet | Frozen copies don't slow a change to their source, with 200,000 lines or 50,000 entries. |
| refused_sums.stet | A change that spoils a sum is refused about as quickly with 200,000 lines as with 10. |
| large.stet | The calls work on 1.2 million records, and on a chain of 20,000 copies. It prints their times. |
| large_batches.stet | A batch of 100,000 changes or more isn't much slower than those changes one by one. |
| ../slow/release.sh | New programs that add the package can be released, and print what they should. They include each example in the package's README.md. |

## Shared helpers
The scripts check their answers with checking.stet, and compare a small family with a large one with timing.stet.

In tests/, shop.tests has the shops that the examples start from, and calls.tests makes and checks their calls. model.tests is the plain model, and worlds.tests makes up random schemas and changes for it. Keep the model apart from the code that it checks.
