// Collects what the Python processes notice about the old module as they do their jobs.

// A sign that an edited module's answers might not be those that its own search would get.
pub type Quirk =
  | remembers    // Its variables have changed since it was loaded.
  | other_types  // It gave words that aren't a frozenset of str, or a score that's no float or int.

// `has` and `has_any` cover all the processes, in the jobs that are done.
pub shared port Quirks = Seen { note, has, has_any }

default Quirks = Seen {}

pub type Seen { quirks: Set<Quirk> = Set() }

fn Seen.note(edit self, seen: [Quirk]) { @quirks.extend(seen) }

fn Seen.has(self, quirk: Quirk) -> Bool { @quirks.has(quirk) }

fn Seen.has_any(self) -> Bool { not @quirks.is_empty() }
