// Numbers of particles, for the tests that make a trap of their own.
import ./landscape { ring_count }
import ./trap { Counts }

pub const nobody: Counts = [0; ring_count]

pub type Few = Counts where it.all(count => count <= 7)
