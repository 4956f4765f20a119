// A morning's round of the market. It records what the inspector did, and the rest is worked out
// from that, so a saved round holds neither the answer nor a reading that could be false.
//
// This file has the records that are saved, and each job has a file in round/. Those are all one
// module, so the false letter stays private to them, and package.stet's limits cover them all.
import json { Json }
import random
import ./bakers { Baker }
import ./balance { Load, Place, is_on_pan, is_repeat, tilt, true_tilt, true_weight }
import ./history { Confession, Part, PastTry }
import ./inquiry { Finding, Inquiry, Plea, Weighing, explains }
import ./scene { Scene }
import ./words { Fault, Flaw, Letter, letters_in }

part round/picking    // Picks the false letter.
part round/moves      // Weighs, crosses out, names and moves on.
part round/present    // Works out what the present stall shows.
part round/retelling  // Builds the casebook.
part round/saves      // Lists the saves that there have been, and allows for the older ones.
part round/scene_proofs, round/casebook_proofs

// How a baker was caught. The weighings and apologies are those of all the tries at that stall.
pub data Catch is Json { letter: Letter, weighings: Size, is_certain: Bool, apologies: Size }

// What has happened so far at the stall where the inspector stands.
pub data Visit is Json {
  apologies: Size = 0,
  // Those of the tries that ended in an apology.
  earlier_weighings: Size = 0,
  // Once a letter is named, each of these counts as a weighing.
  loads: List<Load> = [],
  crossed_out: List<Letter> = [],
  named: Letter? = none,
}

// A try that's over, which came after this many apologies at its stall. Every move saves them all,
// so their loads are packed as text, and aren't read until the casebook is opened.
pub data KeptTry is Json { stall: Size, apologies: Size, loads: List<Text>, named: Letter }

// `catches` has one entry for each stall that has been left behind, and `tries` one for each try,
// unless that was before there was a casebook.
pub data Round is Json {
  seed: Int,
  catches: List<Catch> = [],
  visit: Visit = Visit {},
  tries: List<KeptTry> = [],
}
  where catches.size <= Baker.all.size
    and tries.all(kept => is_before(kept.stall, kept.apologies, catches.size, visit.apologies))

fn is_before(stall: Size, apologies: Size, present_stall: Size, present_apologies: Size) -> Bool {
  stall < present_stall or (stall == present_stall and apologies < present_apologies)
}

// This is none once the round is over.
fn Round.baker(self) -> Baker? {
  claim if result is some(baker) { Int(baker) == @catches.size } else { @catches.size == 7 }

  Baker.all.get(@catches.size)
}
