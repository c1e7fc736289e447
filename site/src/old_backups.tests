// Backups that earlier versions of the page wrote, and that still have to load.

// Its loan has 12 "Undet. carabidae", of which 4 were sent, and 1 "Cf. agra lucens". The page no
// longer spells names in that way.
pub const misspelled_backup: Str = embed "old_backups/misspelled_backup.json"

// The example, as it was saved when "Agra lucens Erwin", "cf. Agra lucens" and "Carabidae" could
// each be given a holotype in E-114.
pub const three_more_holotypes: Str = embed "old_backups/three_more_holotypes.json"
