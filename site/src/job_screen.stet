// One job: its plan, its list of pieces, and the cuts that have been made.
import widgets/tabs
import ../../share/names { isolated }
import ../../share/timber
import ../../src/account
import ../../src/history { MadeCut }
import ../../src/jobs
import ../../src/parts { ListedPart }
import ../../src/plans { Plan }
import ./cutting_list { CuttingList }
import ./job_heading { DueDate, JobMenu }
import ./layout { Stat, Workshop }
import ./made_cuts { MadeCutRow }
import ./paper { PrintButton }
import ./plan_view { PlanView }

table JobTab | label: Str {
  plan       | "Cutting plan"
  pieces     | "Pieces"
  done       | "Already cut"
}

view JobScreen(number: Int, edit tab: JobTab = :plan) at "/jobs/{number}" in Workshop {
  live me = await Server.account.me()
  live job = await Server.jobs.one(number)
  live listed = await Server.parts.of_job(number)
  live plan = await Server.plans.of_job(number)
  live made = await Server.history.of_job(number)

  <title>{isolated(@job.details.name)}</title>
  <header>
    <hgroup>
      <h1>{isolated(@job.details.name)}</h1>
      <p><DueDate job={@job}/></p>
    </hgroup>
    <PrintButton/>
    if @me.is_foreman { <JobMenu job={@job} listed={@listed}/> }
  </header>
  <JobTotals listed={@listed} plan={@plan}/>
  <tabs.Tabs id="job" aria-label="Job" items={JobTab.all} selected={@tab} on.select={@tab = value}>
    view label(choice) { {choice.label} }
  </tabs.Tabs>
  <tabs.Panel id="job" class="stack">
    match @tab {
      :plan => {
        if @job.is_closed {
          <p class="empty">"This job is closed, so it has no plan."</p>
        } else if @listed.is_empty() {
          <p class="empty">"The plan is drawn as soon as the foreman enters the job's pieces."</p>
        } else if @listed.all(part => part.cut_count == part.order.quantity) {
          <p class="empty">"Every piece has been cut."</p>
        } else {
          <PlanView plan={@plan} is_foreman={@me.is_foreman}/>
        }
      }
      :done => <MadeCuts made={@made}/>
      :pieces => <CuttingList
        job={number}
        parts={@listed}
        may_edit={@me.is_foreman and not @job.is_closed}
      />
    }
  </tabs.Panel>
}

view JobTotals(listed: List<ListedPart>, plan: Plan) {
  live boards = Set.of(plan.cuts.map(it => it.cut.board) + plan.at_saw.map(it => it.board))
  live scrap = plan.cuts.filter(it => not it.cut.keeps_leftover).sum(it => it.cut.leftover)

  <dl class="stats">
    <Stat label="Pieces cut">
      "{listed.sum(part => part.cut_count)} of {listed.sum(part => Int(part.order.quantity))}"
    </Stat>
    <Stat label="Boards to cut">"{@boards.size}"</Stat>
    <Stat label="Scrap in the plan">"{@scrap} mm"</Stat>
    <Stat label="Pieces with no board">"{plan.shortages.sum(it => it.count)}"</Stat>
  </dl>
}

view MadeCuts(made: List<MadeCut>) {
  if made.is_empty() {
    <p class="empty">"Nothing has been cut for this job yet."</p>
  }
  <ul class="list">
    for cut in made.reversed() {
      <MadeCutRow cut={cut}>
        view source() { <a href="/boards/{cut.board}">{timber.mark(cut.board)}</a> }
      </MadeCutRow>
    }
  </ul>
}
