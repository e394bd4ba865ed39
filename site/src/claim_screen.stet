// Where a family answers the questions about a find.
import calls
import editing { Draft }
import router
import widgets/dialog
import ../../share/details { Details, Topic }
import ../../src/claims
import ../../src/suggestions
import ./form_fields { DetailFields }
import ./shell { Shell }
import ./short_list { NoticeHeading }

view ClaimScreen(
  report_id: Text,
  find_id: Text,
) at "/reports/{report_id}/claim/{find_id}" in Shell {
  live suggestion = await Server.suggestions.one(report_id, find_id)
  var draft = Draft<Details>.blank()

  fn send(answers: Details) {
    if answers.is_blank() { fail calls.invalid(details.needs_an_answer) }
    answered = Topic.all.count(topic => not answers.about(topic).is_blank())
    if await dialog.confirm(
      "Send your claim?",
      detail: "You've answered {answered} of the {Topic.all.size} questions. Your answers can't be changed afterward.",
      accept: "Yes, send it",
      decline: "Go back",
    ) {
      await Server.claims.send(report_id, find_id, answers)
      router.replace("/reports/{report_id}")
    }
  }

  <title>"Claim a find"</title>
  <hgroup>
    <h1>"Tell us about yours"</h1>
    <p>
      "Rangers have held back a few details, and will compare them with what you say. Short answers are best. Skip whatever you don't know."
    </p>
  </hgroup>
  <form class="card reading-width" edits={edit @draft} key={find_id} on.submit={await send(form)}>
    <NoticeHeading notice={@suggestion.notice} campground={@suggestion.campground}/>
    <DetailFields draft={edit @draft} kind={@suggestion.notice.kind}/>
    <p class="muted">"You get one try at each find, so your answers can't be changed afterward."</p>
    <footer>
      <button type="button" on.click={router.push("/reports/{report_id}")}>"Cancel"</button>
      <button class="primary">"Send our claim"</button>
    </footer>
  </form>
}
