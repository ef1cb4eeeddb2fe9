// The officer's rules.
import json { Json }
import sql { Row }

// Which of a class's containers a limit is on.
pub type Scope = total | open | waste
pub Scope is Json
pub Scope is Row
