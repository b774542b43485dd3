// The elephants that come with the page, and those that the player has kept.
import json { Json }
import storage
import ./bench
import ./notation
import ./trick { Trick }

const example_codes: List<Text> = [
  "cup-cake.tea-room",
  "slum-ber.bar-gain.re-mark",
  bench.sample,
  "this-tle.cas-cade.ar-rive.st-ripe",
  "toll-gate.tail-coat.rain-drop.back-ward",
  "under-fed.sur-geon.dun-ce.for-tune",
  "vie-wer.se-ller.ki-th.nor-mal.mam-moth",
  "pen-cil.coun-ter.plan-et.po-rtal.mo-ose.ch-art",
]

pub live examples = example_codes.filter_map(code => notation.read_trick(code))

data Saved { codes: List<Text> = [] }
Saved is Json

fn Saved.keep(edit self, trick: Trick) {
  spec code = notation.write(trick.draft)
  claim @codes == if (old @codes).has(code) { old @codes } else { [code] + old @codes }

  written = notation.write(trick.draft)
  if not @codes.has(written) { @codes.insert(0, written) }
}

fn Saved.release(edit self, trick: Trick) {
  spec code = notation.write(trick.draft)
  claim @codes == (old @codes).filter(other => other != code)

  written = notation.write(trick.draft)
  @codes.retain(other => other != written)
}

live saved = storage.slot("herd", Saved {})

// The newest comes first. One that the word list no longer allows stays saved, but isn't shown.
pub live kept = @saved.value.codes.filter_map(code => notation.read_trick(code))

pub fn has(trick: Trick) -> Bool { @saved.value.codes.has(notation.write(trick.draft)) }

pub fn keep(trick: Trick) { @saved.change(it => it.keep(trick)) }

pub fn release(trick: Trick) { @saved.change(it => it.release(trick)) }
