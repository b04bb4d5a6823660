// Calls that are made at the same time.
import tasks
import server/scenarios { Reply, wait }

// How many milliseconds late a call in a race is sent.
pub type Lag = Int where 0 <= it <= 10

// Makes a call for each lag, and returns their replies. Each draw also gets its own order of tasks.
pub fn race(lags: [Lag], call: concurrent fn(Int) -> Reply) -> List<Reply> {
  simulate(only: [], () => tasks.map_index(lags.size, i => {
    wait(1ms * lags[i])
    call(i)
  }))
}
