// Ways out from the hut on glacier 3, which several files of tests start from.
import ./play { Play, on_glacier_3 }

// Five steps out, at 06:25.
pub const morning = "kkkll"

// Eight steps out in the morning, with probes that take until 12:40.
pub const thaw = "kkkllkkwadkwad"

// Three rows of stakes have been read, and it's 06:25 on day 2.
pub const surveyed = "rkk kkk kkk rz kkklk"

// The same eight steps, with the probes and some pacing taking until 12:20.
pub const early_thaw = "kkkllkkwadkwahlhlhlhl"

// The same eight steps on day 2, when the footprint beside the hut is proven until 15:00.
pub fn second_thaw() -> Play {
  var play = on_glacier_3()
  play.pace("kj", until: "14:10")
  play.after("z{thaw}")
}
