// The cell's queue. A job stays in it until it ends, so the first one is the one on the cell.
import ./denials { Denial }
import ./program { Program }
import ./students { Student, StudentId }

pub const max_jobs = 256
pub const max_jobs_per_student = 16

// `owner` has the connection that sent the program, which may have ended since.
pub data Job { id: Int, owner: Student, program: Frozen<Program> }

pub type Lineup { pub readonly jobs: List<Job> = [], next_id: Int = 1 }
  // Ids are given out in order, so nobody is ever ahead of a job that was accepted before theirs.
  claim every i in 0..@jobs.size {
    every j in 0..i { @jobs[j].id < @jobs[i].id }
  }
  claim every job in @jobs { job.id < @next_id }
  claim @jobs.size <= max_jobs
  // An id is never given out again, so a late `abort` can't hit a newer program.
  claim every method { @next_id >= old @next_id }

pub fn Lineup.new() -> Lineup { Lineup {} }

// Why this student can't add a program now, if they can't.
pub fn Lineup.quota_reached(self, student: StudentId) -> Denial? {
  if @jobs.count(job => job.owner.id == student) >= max_jobs_per_student {
    return :too_many_programs
  }

  if @jobs.size >= max_jobs { :queue_full } else { none }
}

// Puts a program at the back of the queue, and returns its id.
pub fn Lineup.add(edit self, owner: Student, take program: Frozen<Program>) -> Int fails Denial {
  claim if succeeds { @jobs == old @jobs + [Job { id: result, owner, program }] }
  claim if succeeds { result >= old @next_id }
  claim if fails { identical(self, old self) }

  // Only a quota turns a program away.
  spec owned = (old @jobs).count(job => job.owner.id == owner.id)
  claim succeeds == (owned < max_jobs_per_student and (old @jobs).size < max_jobs)

  if @quota_reached(owner.id) is some(denial) { fail denial }

  id = @next_id
  @next_id += 1
  @jobs.push(Job { id, owner, program })
  id
}

// Takes one of the student's own jobs out of the queue.
pub fn Lineup.remove(edit self, student: StudentId, id: Int) -> Job fails Denial {
  claim succeeds == (old @jobs).any(job => job.id == id and job.owner.id == student)
  claim if succeeds {
    result.id == id and every job in @jobs { job.id != id }
  }

  // It takes out just the job that it returns, and a refusal changes nothing.
  claim if succeeds {
    any place in 0..(old @jobs).size {
      (old @jobs)[place] == result and @jobs == (old @jobs).without(place)
    }
  }

  claim if fails { identical(self, old self) }

  place = @jobs.find_where(job => job.id == id) else fail :no_such_program
  if @jobs[place].owner.id != student { fail :not_yours }
  @jobs.remove(place)
}

pub fn Lineup.is_first(self, id: Int) -> Bool { @jobs.first()?.id == id }
