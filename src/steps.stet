// The law goes by steps. The statute as enacted is step 0, and each amendment's turn makes the
// next, even if it's set aside.

// How many amendments have had their turn.
pub type Step = Size
