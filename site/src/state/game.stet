// The night that's being played.
import ../rules/night { Night }
import ../rules/swarm

pub var night = Night(swarm.deal(:neap, 1))
