// The elephants that come with the page, and those that the player has kept.
import json { Json }
import storage
import ./bench
import ./notation
import ./trick { Trick }

const example_codes: List<Text> = [
  "cup-cake.tea-room",
  "slum-ber.bar-gain.re-mark",
  bench.sample,
  "this-tle.cas-cade.ar-rive.st-ripe",
  "toll-gate.tail-coat.rain-drop.back-ward",
  "under-fed.sur-geon.dun-ce.for-tune",
  "vie-wer.se-ller.ki-th.nor-mal.mam-moth",
  "pen-cil.coun-ter.plan-et.po-rtal.mo-ose.ch-art",
]

pub live examples = example_codes.filter_map(code => notation.read_trick(code))

data Saved { codes: List<Text> = [] }
Saved is Json

live saved = storage.slot("herd", Saved {})

// The newest comes first. One that the word list no longer allows stays saved, but isn't shown.
pub live kept = @saved.value.codes.filter_map(code => notation.read_trick(code))

pub fn has(trick: Trick) -> Bool { @saved.value.codes.has(notation.write(trick.draft)) }

pub fn keep(trick: Trick) {
  code = notation.write(trick.draft)
  @saved.change(it => if not it.codes.has(code) { it.codes.insert(0, code) })
}

pub fn release(trick: Trick) {
  code = notation.write(trick.draft)
  @saved.change(it => it.codes.retain(other => other != code))
}
