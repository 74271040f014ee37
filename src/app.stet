// The editor's state, and what the user can do to it. It knows nothing of the screen or of files.
import ./draft { Draft }

pub type App { pub readonly story: Draft }

pub fn App.new(take story: Draft) -> App { App { story } }
