// Every line that the server logs about a program.
import logging
import ./denials { Denial }
import ./lineup { Job }
import ./messages { AbortReason }
import ./program { Program, Refusal }
import ./students { Student, StudentId }

pub type DropReason = forgotten | expired

pub fn compiled(student: Student, program: Program) {
  logging.info("compiled", [("student", "{student.name}"), ("steps", "{program.step_count()}")])
}

pub fn refused(student: Student, refusal: Refusal) {
  logging.info("refused", [
    ("student", "{student.name}"),
    ("segment", "{refusal.segment}"),
    ("reason", "{refusal.reason.name()}"),
  ])
}

pub fn turned_away(student: Student, denial: Denial) {
  logging.info("refused", [("student", "{student.name}"), ("reason", "{denial.name}")])
}

pub fn queued(job: Job) { log_job("queued", job) }

pub fn finished(job: Job) { log_job("finished", job) }

pub fn aborted(job: Job, reason: AbortReason) {
  log_job("aborted", job, [("reason", "{reason.name}")])
}

pub fn dropped(owner: StudentId, id: Int, reason: DropReason) {
  :keyed(name, _) = owner else panic("only a student with a key has kept programs")
  logging.info("dropped", [("student", "{name}"), ("program", "{id}"), ("reason", "{reason.name}")])
}

fn log_job(event: LogLine, job: Job, details: [(LogLine, LogLine)] = []) {
  fields: List<(LogLine, LogLine)> = [("student", "{job.owner.name}"), ("program", "{job.id}")]
  logging.info(event, fields + details)
}
