// The only panics that the proofs about unpacking leave open.

// A count has outgrown its type. It takes billions of things to do that, so memory is likely to run
// out first.
pub fn too_large() -> never { panic("the score is too large") }

// The reader and the player are handed from core to core, and a proof can't follow them there. So
// each checks that what it's given fits what it has done so far.
pub fn out_of_step() -> never { panic("the reader and the player are out of step") }
