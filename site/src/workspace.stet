// All that the page saves.
import json { Json }
import ./rules/ledger { Ledger }

pub data Workspace { ledger: Ledger, is_example: Bool = false }
pub Workspace is Json
