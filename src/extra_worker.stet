// The same as worker.stet, but package.stet gives each call a new process. Stet runs one fewer of
// these at once than there are cores, so it takes both modules to use them all.
import glue
import ./quirks { Quirk }
import ./worker { Job, Reply }

pub port ExtraWorker {
  serve(exchange: fn(Reply, List<Quirk>) -> Job? fails glue.Stopped) readonly within forever
}
