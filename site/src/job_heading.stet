// A job's name and date, and the foreman's ways of changing them.
import calls
import editing { Draft }
import icons { Icon }
import locale
import router
import widgets/dialog
import widgets/menus
import ../../share/names { isolated }
import ../../src/jobs { Details, JobHeading, WholeJob }
import ../../src/parts { ListedPart }
import ./layout { Field }
import ./saw_warning { send_or_ask }

pub view DueDate(job: JobHeading) {
  var today = locale.local_date(Clock.now())

  if job.is_closed {
    "Closed"
  } else if job.details.due is not some(due) {
    "No due date"
  } else if @today is some(today) and due < today {
    <span class="danger">"Was due {locale.date(due)}"</span>
  } else {
    "Due {locale.date(due)}"
  }
}

pub view JobMenu(job: JobHeading, listed: List<ListedPart>) {
  live decision = calls.deciding_on(job)
  live deletion = calls.deciding_on(WholeJob { heading: job, listed })
  var is_editing = false

  action remove() {
    skip if running

    detail = "Its list of pieces goes with it."
    if await dialog.confirm(
      "Delete {isolated(job.details.name)}?",
      detail,
      accept: "Delete",
      is_destructive: true,
    ) {
      if await send_or_ask(accepted => await Server.jobs.remove(@deletion.seen, accepted)) {
        router.replace("/jobs")
      }
    }
  }

  fn set_closed(is_closed: Bool) {
    _ = await send_or_ask(
      accepted => await Server.jobs.set_closed(@decision.seen, is_closed, accepted)
    )
  }

  <menus.Menu aria-label="More" class="icon">
    view label() { <Icon name={icons.ellipsis}/> }
    <menus.MenuItem on.click={@is_editing = true}>"Edit name and date"</menus.MenuItem>
    <menus.MenuItem on.click={await set_closed(not job.is_closed)}>
      if job.is_closed { "Reopen the job" } else { "Close the job" }
    </menus.MenuItem>
    <menus.MenuItem on.click={remove()}>"Delete the job"</menus.MenuItem>
  </menus.Menu>
  if @is_editing {
    <EditJobDialog job={job} on.close={@is_editing = false}/>
  }
}

pub view NewJobDialog(on.close) {
  var draft = Draft<Details>.blank()

  <dialog.Dialog aria-label="New job" on.close={on.close()}>
    <h2>"New job"</h2>
    <form
      edits={edit @draft}
      key={1}
      on.submit={
        number = await Server.jobs.add(form)
        router.push("/jobs/{number}?tab=pieces")
      }
    >
      <JobFields details={edit @draft} accept="Create" on.cancel={on.close()}/>
    </form>
  </dialog.Dialog>
}

view EditJobDialog(job: JobHeading, on.close) {
  var draft = Draft.of(job.details)

  <dialog.Dialog aria-label="Edit the job" on.close={on.close()}>
    <h2>"Edit the job"</h2>
    <form
      edits={edit @draft}
      key={job.number}
      on.submit={
        await Server.jobs.update(job.number, form)
        on.close()
      }
    >
      <JobFields details={edit @draft} accept="Save" on.cancel={on.close()}/>
    </form>
  </dialog.Dialog>
}

view JobFields(edit details: Draft<Details>, accept: Str, on.cancel) {
  <Field label="Name" placeholder="St Mary's, north aisle" value={edit @details.name}/>
  <Field label="Due date, if any" type="date" value={edit @details.due}/>
  <footer>
    <button type="button" on.click={on.cancel()}>"Cancel"</button>
    <button class="primary">{accept}</button>
  </footer>
}
