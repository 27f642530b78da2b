// One weaver's settings.
import ./design { Habit, least_stroll, most_slack, most_stroll }
import ./studio
import ./weavers { Weaver }

pub view WeaverCard(weaver: Weaver) {
  live habit = studio.design.habit(weaver)
  live catcher = studio.design.route.catcher(weaver)

  <div class="weaver" role="group" aria-label={weaver.title} style.--weaver={weaver.color}>
    <div class="who">
      <strong>{weaver.title}</strong>
      "to"
      <select
        aria-label="{weaver.title} throws to"
        value={@catcher}
        on.change={studio.aim(weaver, value)}
      >
        for partner in weaver.partners() {
          <option value={partner.name}>{partner.title}</option>
        }
      </select>
    </div>
    <label class="dial">
      "Stroll"
      <input
        type="range"
        aria-label="{weaver.title}'s stroll"
        min={least_stroll}
        max={most_stroll}
        value={@habit.stroll}
        on.input={studio.adjust(weaver, Habit { ..@habit, stroll: value })}
        on.change={studio.settle()}
      />
      <span>"{@habit.stroll}"</span>
    </label>
    <label class="dial">
      "Slack"
      <input
        type="range"
        aria-label="{weaver.title}'s slack"
        min="0"
        max={most_slack}
        value={@habit.slack}
        on.input={studio.adjust(weaver, Habit { ..@habit, slack: value })}
        on.change={studio.settle()}
      />
      <span>"{@habit.slack}"</span>
    </label>
    <label class="lob">
      <input
        type="checkbox"
        aria-label="{weaver.title} lobs it high"
        checked={@habit.lobs}
        on.change={
          studio.adjust(weaver, Habit { ..@habit, lobs: checked })
          studio.settle()
        }
      />
      "Lobs it high"
    </label>
  </div>
}
