// A Listener for the engine's own tests, which can look at its calls.
pub data Silence {}

pub Silence is Listener {
  fn surveyed(self, _cause: Cause, _survey: Survey) {}
  fn replacing(self, _name: Name, _replaced: Edition) {}
}
