// The settings of a search.
import ./design { most_throws }

pub type Generations = Int where 1 <= it <= 4_294_967_295

// The number of designs in each generation. A trial's number has to fit in a u32.
pub type Trials = Int where 1 <= it <= 4_294_967_295

pub type Throws = Int where 1 <= it <= most_throws

// These are all that a champion depends on. None has a default, since a caller that forgot one
// would quietly breed another champion.
pub data Recipe { seed: u64, generations: Generations, trials: Trials, throws: Throws }
