// Which incident a new report joins. There's only a choice once a split or a move has left
// several on a feeder.
import sql { Row }
import ./access { IncidentId }
import ./lifecycle { Stage }

// An open incident on the customer's feeder. The lower its `arrival`, the longer it's been there.
pub data Candidate { id: IncidentId, arrival: Int, has_own_report: Bool, stage: Stage? }
pub Candidate is Row

// Prefers an incident that the customer has already reported, since a dispatcher may have put them
// there on purpose, and then the one that has been on the feeder longest. Returns none if the
// report has to start one.
pub fn choose(open: [Candidate]) -> Candidate? {
  claim if result is some(chosen) {
    every other in open {
      if other.has_own_report == chosen.has_own_report { chosen.arrival <= other.arrival }
    }
  }

  // A report never starts a duplicate, or joins an incident that wasn't offered.
  claim (result is none) == open.is_empty()
  claim if result is some(chosen) { open.has(chosen) }

  // Reporting again never has a customer counted in one more incident.
  claim if result is some(chosen) and open.any(other => other.has_own_report) {
    chosen.has_own_report
  }

  open.min_by(candidate => (not candidate.has_own_report, candidate.arrival))
}
