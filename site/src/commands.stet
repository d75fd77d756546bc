// What the viewer has asked for, waiting for the world's next frame.
import ./world { Command }

var waiting: List<Command> = []

pub fn send(command: Command) { @waiting.push(command) }

pub fn take_all() -> List<Command> { replace(edit @waiting, []) }
