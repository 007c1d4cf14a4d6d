// All that's kept between runs. A hunt is kept as the steps that led to it, so it comes back by
// being played again, and can only come back as something that the rules allow.
import ./play { Step }
import ./stars { Score }

// `reef` is the reef's name.
pub data Record { reef: Text, best: Score?, steps: List<Frozen<Step>> }

// There's a record for each reef, in order.
pub data Progress { records: List<Record>, last_played: Size }
