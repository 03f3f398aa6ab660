# Tabletop Robot Swarm
Simulates a swarm of little robots that forms a drawn shape. SPEC.md has the brief.
