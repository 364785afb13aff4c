// The keyboard's commands.
import widgets/shortcuts { Command }
import ./controls
import ./game
import ./scene/camera { Point }
import ./sound

type Key =
  | act
  | put_back
  | jump
  | up
  | down
  | left
  | right
  | turn_left
  | turn_right
  | pause
  | mute
  | deliveries

pub const commands: List<Command<Key>> = [
  Command { id: :act, label: "Stack, plug, wedge or bin", keys: "space" },
  Command { id: :jump, label: "Aim at what's most pressing", keys: "s" },
  Command { id: :up, label: "Aim higher", keys: "up" },
  Command { id: :down, label: "Aim lower", keys: "down" },
  Command { id: :left, label: "Aim left", keys: "left" },
  Command { id: :right, label: "Aim right", keys: "right" },
  Command { id: :turn_left, label: "Turn the display left", keys: "a" },
  Command { id: :turn_right, label: "Turn the display right", keys: "d" },
  Command { id: :put_back, label: "Put an orange back in the crates", keys: "b" },
  Command { id: :pause, label: "Pause", keys: "p" },
  Command { id: :mute, label: "Sound on or off", keys: "m" },
]

const week_commands: List<Command<Key>> = [
  Command { id: :deliveries, label: "Stop or restart deliveries", keys: "c" },
]

pub live listed = if game.week is none { commands } else { commands + week_commands }

// During a pause the other keys are left to the dialog, where Space presses a button.
live working = match game.phase {
  :playing => @listed
  :paused => commands.filter(command => command.id is :pause | :mute)
  :welcome | :closed | :summary => []
}

var listener = shortcuts.Listener()

pub fn press(event: KeyEvent) {
  key = @listener.press(event, @working) else return
  match key {
    :up => controls.step(Point { y: -1.0 })
    :down => controls.step(Point { y: 1.0 })
    :left => controls.step(Point { x: -1.0 })
    :right => controls.step(Point { x: 1.0 })

    // Holding any other key would only undo what it had just done.
    _ if event.repeat => {}
    :act => controls.act()
    :put_back => game.ask(:put_back)
    :jump => controls.jump()
    :turn_left => controls.turn(:left)
    :turn_right => controls.turn(:right)
    :pause => if game.phase == :paused { game.resume() } else { game.pause() }
    :mute => sound.toggle()
    :deliveries => game.toggle_deliveries()
  }
}
