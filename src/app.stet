// The state of the interface. It knows nothing about the screen.
import ./controls { Command, obey }
import ./play { Play }

pub data App {
  play: Play,
  // Why the last key did nothing.
  notice: Text? = none,
}

pub fn App.command(edit self, command: Command) { @notice = obey(edit @play, command) }
