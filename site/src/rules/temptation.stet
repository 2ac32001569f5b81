// Where the tongue wants to go next. The pencil arrows draw these same odds.
import ./plan { Scene }
import ./teeth { Incisor, Tooth }
import ./tune { Slot }

// How strongly each tooth draws the tongue. A tooth's chance is its share of the total.
pub type Pulls = List<u16> where it.size == teeth.count

const tune_pull = 100
const whim_pull = 7
const gap_pull = 22
const sprinkle_pull = 2000

// What's on the tongue's mind besides the tune.
pub data Urges { loose: Incisor, looseness: Size, notes_away: Size, sprinkle: Tooth? = none }

// The loose tooth's pull grows with its lean, and with each note that the tongue stays away.
fn itch(scene: Scene, urges: Urges) -> u16 {
  degrees = min(urges.looseness / 100, 30)
  away = min(urges.notes_away, 4)
  match scene {
    :lining_up | :march => u16(degrees * degrees * (1 + away) / 5)
    :obsession => u16(degrees * degrees * (1 + 4 * away) / 2)
    :countdown => u16(degrees * degrees * 9)
    :drop | :photograph | :triumph => gap_pull
  }
}

pub fn no_pulls() -> Pulls { List.filled(teeth.count, u16(0)) }

// The tune's own note always tempts the tongue. If that's a prod in the countdown or a whistle in
// the triumph, nothing else does.
pub spec fn leads_to(pulls: Pulls, slot: Slot, scene: Scene, loose: Incisor) -> Bool {
  written = slot.note else return true
  is_fated = written == loose and scene is :countdown | :triumph
  pulls[written] > 0
    and (if is_fated {
      every tooth, pull in pulls { tooth == loose or pull == 0 }
    })
}

// The pulls on a tongue that's about to play `slot`.
pub fn weigh(slot: Slot, scene: Scene, urges: Urges) -> Pulls {
  claim leads_to(result, slot, scene, urges.loose)

  var pulls = no_pulls()
  written = slot.note else return pulls
  pulls[written] += tune_pull

  // The gap spares the long note that ends a phrase, as whims do. The loose tooth doesn't.
  if not slot.ends_phrase() or scene != :triumph { pulls[urges.loose] += itch(scene, urges) }

  // Nothing can distract the tongue from the countdown, or from a whistle that the tune asks for.
  if scene == :countdown or (scene == :triumph and written == urges.loose) { return pulls }
  if urges.sprinkle is some(tooth) { pulls[tooth] += sprinkle_pull + 4 * itch(scene, urges) }
  if not slot.ends_phrase() {
    for place in [written - 2, written + 2] { pulls[slot.chord.nearest(place)] += whim_pull }
  }

  pulls
}

pub fn total(pulls: Pulls) -> Int { pulls.sum(pull => Int(pull)) }

pub fn share(pulls: Pulls, tooth: Tooth) -> F64 { F64(pulls[tooth]) / F64(max(1, total(pulls))) }

// Draws a tooth by lot, given a random number.
pub fn choose(pulls: Pulls, luck: u32) -> Tooth? {
  claim if result is some(tooth) { pulls[tooth] > 0 } else { total(pulls) == 0 }

  if total(pulls) == 0 { return none }
  var ticket = Int(luck) % total(pulls)
  for tooth, pull in pulls {
    if ticket < pull { return tooth }
    ticket -= pull
  }

  none
}
