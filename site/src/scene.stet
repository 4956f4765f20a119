// All that the views are told of a round. package.stet keeps the round itself from them.
import ./bakers { Baker }
import ./inquiry { Finding, Inquiry }
import ./round { Catch }
import ./words { Letter }

pub data Scene {
  // These two are none once the round is over.
  baker: Baker?,
  inquiry: Inquiry?,
  // This is none until a letter has been named.
  finding: Finding?,
  apologies: Size,
  crossed_out: List<Letter>,
  // The letters that light the window.
  caught: List<Letter>,
  // The stalls that have been left behind.
  catches: List<Catch>,
}
