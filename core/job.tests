import /tests/picture { Picture }
import ./interpreter { audit_run }
import ./store { Guest }

// Audits a script that has a Run. The others hold nothing that's counted.
pub fn audit_job(job: Job, store: Store) -> Picture? { audit_run(try job.run, store) }

pub fn guest_of(job: Job) -> Guest { job.run?.account.guest else Guest() }
