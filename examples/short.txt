title: A Very Short Nativity

# Every pair of doors needs a walking time. Times are minutes:seconds.
doors: Left, Right
walk Left, Right: 2:00

# "off" may be left out.
costume Wings: on 1:00, off 0:30
costume Cloak: on 0:20
roles in Wings: Gabriel
roles in Cloak: Mary, Shepherd, Innkeeper, Guard

# Any role that isn't listed here is ordinary.
leads: Mary
optional: Guard

# Who is willing to play what: a list, "any", or "any except" a list.
performer Ann: Mary, Guard
performer Bob: any except Mary
performer Cy: Innkeeper
fix Mary: Ann

# Scenes run back to back. Each has a length, and its cues count from its start.
scene Annunciation: 3:00
  0:00 enter Left: Mary, Gabriel
  1:00 exit Left: Gabriel
  1:30 enter Left: Guard
  2:00 exit Right: Guard
scene The Stable: 4:00
  0:00 enter Right: Innkeeper
  1:00 enter Right: Shepherd
  4:00 exit Right: Mary, Shepherd, Innkeeper
