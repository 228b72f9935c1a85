// One job.
import ../../src/account
import ../../src/jobs
import ../../src/parts
import ./cutting_list { CuttingList }
import ./job_heading { DueDate, JobMenu }
import ./layout { Workshop }

view JobScreen(number: Int) at "/jobs/{number}" in Workshop {
  live me = await Server.account.me()
  live job = await Server.jobs.one(number)
  live listed = await Server.parts.of_job(number)

  <title>{@job.details.name}</title>
  <header>
    <hgroup>
      <h1>{@job.details.name}</h1>
      <p><DueDate job={@job}/></p>
    </hgroup>
    if @me.is_foreman { <JobMenu job={@job}/> }
  </header>
  <CuttingList job={number} parts={@listed} may_edit={@me.is_foreman and not @job.is_closed}/>
}
