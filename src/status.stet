// How a parcel or a filing stands.
import json { Json }
import sql { Row }

// A parcel is retired when a filing that has it as a parent is approved.
pub type ParcelStatus = active | retired
pub ParcelStatus is Json, Row

// A filing is superseded when another for any of its parents is approved.
pub type FilingStatus = pending | approved | rejected | superseded
pub FilingStatus is Json, Row
