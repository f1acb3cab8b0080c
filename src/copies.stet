// Tells when two sets are the same dice on different blanks.
import ./dice { Die }
import ./effects { faces_showing }

// Each number that a die shows, and the top and bottom of its chance in lowest terms.
type Profile = List<(Int, Int, Int)>

// Two sets are copies just if they have the same signature.
pub type Signature = List<Profile>

pub fn signature(set: [Die]) -> Signature { set.map(die => profile(die)).sorted() }

fn profile(die: Die) -> Profile {
  var labels: List<Int> = copy die
  labels.dedup()
  labels.map(label => {
    faces = faces_showing(die, label)
    common = faces.gcd(die.size)
    (label, faces / common, die.size / common)
  })
}
