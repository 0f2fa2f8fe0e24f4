// A mistake in a timeline or an EDL, which stops the run.
import ./place { Place }

// Why a timeline can't be checked.
pub data Invalid { place: Place, message: Text }
