// The game that's being played.
import ./game { Game }
import ./levels { Billing }
import ./setter { set_puzzle }

pub var game = Game(set_puzzle(Billing { level: :undercard, number: 1 }))
pub live broken_clues = @game.broken_clues()
