// Who is calling, and which rows they may reach.
import json { Json }

// In order of rank, since the library knows a role by its number. A registrar is the office's head
// clerk.
pub type Role = surveyor | clerk | registrar
pub Role is Json
