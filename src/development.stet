// The stages that insects go through, and the temperatures that they develop at.
import json { Json }
import sql { Row }

pub type Stage = egg | larva | pupa | adult
pub Stage is Json, Row

pub type Celsius = Decimal(1) where -20 <= it <= 60
