// The names by which records refer to each other. They're compared exactly as they're written.
// Each is a type of its own, so that one kind can't be compared with another by mistake.

pub type SuiteId = distinct Text where not it.is_blank(), "can't be blank"
pub type LeaseId = distinct Text where not it.is_blank(), "can't be blank"
pub type ClauseId = distinct Text where not it.is_blank(), "can't be blank"
pub type WaiverId = distinct Text where not it.is_blank(), "can't be blank"
pub type DealId = distinct Text where not it.is_blank(), "can't be blank"
pub type Business = distinct Text where not it.is_blank(), "can't be blank"
pub type Tenant = distinct Text where not it.is_blank(), "can't be blank"

pub type SuiteIds = Set<SuiteId> where it.size > 0, "must name at least one suite"
pub type Businesses = Set<Business> where it.size > 0, "must name at least one business"
