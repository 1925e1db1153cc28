# Nine performers, twenty-four parts. Times are minutes:seconds.
title: The Road to Bethlehem

# The Vestry and Organ doors flank the chancel. The Porch is at the far end of the aisle.
doors: Vestry, Organ, Porch
walk Vestry, Organ: 1:30
walk Vestry, Porch: 2:00
walk Organ, Porch: 2:30

costume Blue mantle: on 1:00, off 0:30
costume Homespun: on 0:30, off 0:15
costume Wings: on 1:30, off 0:45
costume Long beard: on 1:15, off 0:30
costume Tabard: on 0:20, off 0:10
costume Royal robe: on 1:00, off 0:20
costume Crown and silks: on 1:30, off 0:30
costume Fur and ears: on 0:45, off 0:20
costume Sheepskin: on 0:30, off 0:15
costume Gold tinsel: on 0:45, off 0:20

roles in Blue mantle: Mary
roles in Homespun: Joseph, Elizabeth, Innkeeper, Innkeeper's Wife, Anna
roles in Wings: Gabriel, Herald Angel
roles in Long beard: Isaiah, Scribe, Simeon
roles in Tabard: Town Crier, Census Clerk, Guard
roles in Royal robe: Caesar, Herod
roles in Crown and silks: Caspar, Melchior, Balthazar
roles in Fur and ears: Donkey, Lamb
roles in Sheepskin: Old Shepherd, Young Shepherd
roles in Gold tinsel: Star

# Leads are cast first. Optional roles are cast wherever they fit, and are otherwise cut.
leads: Mary, Joseph, Gabriel, Herod
optional: Guard, Donkey, Lamb

performer Ruth: Mary, Elizabeth, Gabriel
performer Tom: Joseph, Isaiah, Caesar, Herod
performer Grace: Gabriel, Herald Angel, Star, Anna, Elizabeth, Innkeeper's Wife
performer Walter: Isaiah, Caesar, Herod, Simeon, Old Shepherd, Innkeeper
performer Priya: any except Mary, Joseph, Donkey, Lamb, Herod, Caesar, Guard, Caspar, Melchior, Balthazar
performer Dev: Town Crier, Census Clerk, Guard, Young Shepherd, Caspar, Balthazar, Donkey
performer Edith: Elizabeth, Innkeeper's Wife, Anna, Scribe, Melchior, Old Shepherd
performer Sam: Caesar, Innkeeper, Herod, Guard, Balthazar, Melchior, Census Clerk, Young Shepherd
performer Poppy: Donkey, Lamb, Star, Herald Angel, Town Crier, Balthazar

# Where two of these conflict, the first is kept.
fix Mary: Ruth
fix Herod: Walter
fix Old Shepherd: Walter

scene The Prophecy: 2:30
  0:00 enter Porch: Isaiah
  2:30 exit Vestry: Isaiah

scene Annunciation: 3:30
  0:00 enter Vestry: Mary
  0:30 enter Organ: Gabriel
  3:00 exit Organ: Gabriel

scene Visitation: 3:00
  0:15 enter Organ: Elizabeth
  2:45 exit Organ: Elizabeth
  3:00 exit Vestry: Mary

scene The Decree: 3:30
  0:00 enter Organ: Caesar
  0:45 enter Porch: Town Crier
  2:30 exit Organ: Caesar
  3:15 exit Vestry: Town Crier

scene No Room: 6:00
  0:00 enter Porch: Mary, Joseph, Donkey
  0:15 enter Vestry: Census Clerk
  2:30 exit Vestry: Census Clerk
  2:45 enter Organ: Innkeeper
  3:15 enter Organ: Innkeeper's Wife
  5:30 exit Organ: Innkeeper, Innkeeper's Wife
  5:45 exit Vestry: Mary, Joseph, Donkey

scene The Fields: 5:00
  0:00 enter Porch: Old Shepherd, Young Shepherd, Lamb
  1:30 enter Vestry: Gabriel
  2:15 enter Organ: Herald Angel
  4:30 exit Vestry: Gabriel, Herald Angel

scene The Manger: 3:30
  0:00 enter Vestry: Mary, Joseph
  2:30 exit Organ: Old Shepherd, Young Shepherd, Lamb
  3:30 exit Vestry: Mary, Joseph

scene Herod's Court: 6:00
  0:00 enter Organ: Herod
  0:15 enter Vestry: Guard
  1:00 enter Organ: Scribe
  3:25 enter Porch: Caspar, Melchior, Balthazar
  4:00 exit Organ: Scribe
  4:30 exit Vestry: Guard
  5:30 exit Organ: Herod

scene The Gifts: 4:00
  0:00 enter Porch: Star
  0:15 enter Vestry: Mary, Joseph
  3:30 exit Porch: Caspar, Melchior, Balthazar
  3:45 exit Organ: Star

scene The Temple: 4:00
  0:30 enter Vestry: Simeon
  1:15 enter Organ: Anna
  4:00 exit Porch: Mary, Joseph, Simeon, Anna
