// Refuses the artifacts that may be a lost machine's. Such a machine may live on, and upload at any
// time. So until it has delivered a name, there's no telling its report from a rerun's.
import ./artifacts { Artifact }
import ./builds { Job }

// True if the artifact may be from a lost attempt of the job at `source`.
pub fn cast_doubt_on(artifact: Artifact, source: Size, jobs: [Job], uploads: [Artifact]) -> Bool {
  claim result or is_safe(artifact, jobs[source], jobs, uploads)

  attempts = builds.attempts_of(jobs, jobs[source])
  attempts.any(rerun => {
    artifact.came_after(rerun.started)
      and attempts.any(earlier => still_owes(earlier, rerun, artifact.name, uploads))
  })
}

// True if the job's machine was lost, and this rerun of it began before the name was uploaded.
fn still_owes(job: Job, rerun: Job, name: Text, uploads: [Artifact]) -> Bool {
  job.ending == :machine_lost
    and rerun.is_rerun_of(job)
    and not uploads.any(
      each => each.name == name
        and each.came_after(job.started)
        and not each.came_after(rerun.started)
    )
}

pub spec fn is_safe(artifact: Artifact, job: Job, jobs: [Job], uploads: [Artifact]) -> Bool {
  uploaded = artifact.uploaded else return true
  job.started > uploaded or every lost in jobs {
    if lost.ending == :machine_lost and job.is_rerun_of(lost) and job.runner == lost.runner {
      any own in uploads {
        own.name == artifact.name
          and own.uploaded is some(time)
          and lost.started <= time < job.started
      }
    }
  }
}
