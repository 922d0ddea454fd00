// Notices an edit to the old module. The program's shortcuts only suit the Python that they were
// written for, and no sample of its answers can show that it hasn't changed.
import codec
import sha256
import ./python

// Only update this once you know that normalizing.stet gives the edited normalizer's words.
const known_normalizer = "9e383461c248c1f02ee40806903b841da88b9f5076dae16ac82bb39027937e31"

// Only update this if the edited scorer still gives every pair the score in similarity.stet.
const known_scorer = "28873d788205ad076a53a88bb33aad287117409897b7f8d229a0dc6ad13bf760"

pub fn is_normalizer_known() -> Bool { fingerprint("normalize") == known_normalizer }

pub fn is_scorer_known() -> Bool { fingerprint("score") == known_scorer }

fn fingerprint(function: Str) -> Text { codec.hex(sha256.sha256(python.code_behind(function))) }

test "the old module is the one that the shortcuts were written for" {
  expect python.with_workers(0, () => fingerprint("normalize")) == known_normalizer
  expect python.with_workers(0, () => fingerprint("score")) == known_scorer
}
