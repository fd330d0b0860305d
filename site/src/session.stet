// The game that's being played.
import ./voyage { Voyage }

const first_voyage = Voyage { deal: voyage.deal(:neap, 1) }

pub live current = first_voyage
pub live game = @current.game()
