// The director's desk, with the requests that are waiting and those that have been dealt with.
import widgets/tabs
import ../../src/desk { Waiting }
import ../../src/warnings
import ./history { History }
import ./layout { Shell }
import ./request_card { RequestCard }
import ./seats { Legend }
import ./warning_alert { WarningAlert }

table Tab | title: Str {
  waiting | "Waiting"
  history | "History"
}

view DeskScreen(
  center_id: Text,
  edit tab: Tab = :waiting,
) at "/centers/{center_id}/requests" in Shell {
  live waiting = await Server.desk.waiting(center_id)
  live problems = await Server.warnings.list(center_id)

  <title>"Requests"</title>
  <header>
    <hgroup>
      <h1>"Requests"</h1><p>"The extra days that families have asked for, oldest first."</p>
    </hgroup>
    <tabs.Tabs
      id="desk"
      aria-label="Which requests"
      items={Tab.all}
      selected={@tab}
      on.select={@tab = value}
    >
      view label(item) { {item.title} }
    </tabs.Tabs>
  </header>
  for i, warning in @problems key i { <WarningAlert center_id={center_id} warning={warning}/> }
  <tabs.Panel id="desk" class="stack">
    match @tab {
      :waiting => <WaitingList waiting={@waiting}/>
      :history => <History center_id={center_id}/>
    }
  </tabs.Panel>
}

view WaitingList(waiting: List<Waiting>) {
  if waiting.is_empty() {
    <p class="empty">"Nobody is waiting for an answer."</p>
  } else {
    <dl class="stats">
      <div><dt>"Fit now"</dt><dd class="success">"{waiting.count(it => it.fit is :fits)}"</dd></div>
      <div>
        <dt>"Need a teacher"</dt>
        <dd class="warning">"{waiting.count(it => it.fit is :needs_teacher)}"</dd>
      </div>
      <div>
        <dt>"Can't fit"</dt><dd class="danger">"{waiting.count(it => it.fit is :no_space)}"</dd>
      </div>
    </dl>
    <Legend shown={[:regular, :extra, :ahead, :asking, :free, :unstaffed]}/>
    for request in waiting key "{request.asked.child_id} {request.asked.day}" {
      <RequestCard request={request}/>
    }
  }
}
