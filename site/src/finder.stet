// The search for whole sets. It runs in a worker, so that the page can be used meanwhile.
import worker
import widgets/toasts
import ./bench
import ./rules/search { Search }
import ./rules/sets { WholeSet }

// This leaves a busy device time to stop within half a minute.
const time_limit = 25s

// The worker reports its best sets after each stretch of this much effort.
const stretch = 500

pub type Stage = idle | searching | finished | unfinished

pub var stage = Stage.idle
var best: List<WholeSet> = []

// Nothing is listed during the search, or a set could be replaced just as it's clicked.
pub live listed: List<WholeSet> = if @stage is :searching { [] } else { @best }

pub fn start() {
  if @stage is not :searching { (@stage, @best) = (:searching, []) }
}

pub fn stop() {
  if @stage is :searching { @stage = :unfinished }
}

task look_for_sets {
  run while @stage is :searching

  (lens, plates) = (copy bench.current, copy bench.plates)
  var kept = await worker.keep(() => Search(lens, plates)) else {
    toasts.show("The search couldn’t be loaded. Check your connection.", kind: :error)
    @stage = :idle
    return
  }

  while @stage is :searching {
    (found, is_finished) = await kept.run(it => {
      it.advance(stretch)
      (copy it.best.sets, it.is_finished())
    })

    @best = found
    if is_finished { @stage = :finished }
  }
}

task stop_in_time {
  run while @stage is :searching

  await sleep(time_limit)
  stop()
}

// The sets are true only of the job that was searched.
task start_afresh {
  restart on bench.current, bench.plates

  (@stage, @best) = (:idle, [])
}
