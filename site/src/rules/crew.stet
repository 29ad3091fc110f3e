// The people on a permit. The engineer goes by this list, so no two entries may read the same.
import unicode
import ./permit { Job }

// A page draws any run of spaces as one.
fn name_key(name: Str) -> Text { unicode.name_key(name.words().list().join(" ")) }

pub fn is_same_name(one: Str, other: Str) -> Bool { name_key(one) == name_key(other) }

// `corrected` is an entry that the name would replace.
pub fn is_listed(name: Str, job: Job, corrected: Text?) -> Bool {
  is_same_name(job.lead, name) or job.crew.any(it => it != corrected and is_same_name(it, name))
}

// Adds one person, or corrects one's entry. Returns false if the name is listed already.
pub fn enlist(edit job: Job, name: Text, corrected: Text?) -> Bool {
  claim result == not is_listed(name, old job, corrected)
  claim if result { job.crew.has(name) } else { identical(job, old job) }

  // Nobody else is dropped or altered.
  claim every i, it in (old job).crew { it == corrected or job.crew.get(i) == it }
  claim if result and corrected is none { job.crew == (old job).crew + [name] }

  if is_listed(name, job, corrected) { return false }
  match job.crew.find_where(it => it == corrected) {
    some(position) => job.crew[position] = name
    none => job.crew.push(name)
  }

  true
}
