// Gets a verdict without holding up the page.
import worker
import ./rules/design { Design }
import ./rules/verdict { Verdict }

// If the worker's script can't be loaded, as when the network has gone, the page does the work.
pub fn verdict_on(design: Design) -> Verdict {
  await worker.run(() => verdict.judge(design)) else verdict.judge(design)
}
