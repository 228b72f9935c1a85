// One job.
import ../../src/account
import ../../src/jobs
import ./job_heading { DueDate, JobMenu }
import ./layout { Workshop }

view JobScreen(number: Int) at "/jobs/{number}" in Workshop {
  live me = await Server.account.me()
  live job = await Server.jobs.one(number)

  <title>{@job.details.name}</title>
  <header>
    <hgroup>
      <h1>{@job.details.name}</h1>
      <p><DueDate job={@job}/></p>
    </hgroup>
    if @me.is_foreman { <JobMenu job={@job}/> }
  </header>
}
