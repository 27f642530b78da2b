// One weaver's settings.
import ./design { Habit, least_stroll, most_slack, most_stroll }
import ./slider { Slider }
import ./studio
import ./weavers { Weaver }

pub view WeaverCard(weaver: Weaver) {
  live habit = studio.design.habit(weaver)
  live catcher = studio.design.route.catcher(weaver)

  <div class="weaver" role="group" aria-label={weaver.title} style.--weaver={weaver.color}>
    <div class="who">
      <strong>{weaver.title}</strong>
      "to"
      <select
        aria-label="{weaver.title} throws to"
        value={@catcher}
        on.change={studio.aim(weaver, value)}
      >
        for partner in weaver.partners() {
          <option value={partner.name}>{partner.title}</option>
        }
      </select>
    </div>
    <Dial
      title="Stroll"
      label="{weaver.title}'s stroll"
      least={least_stroll}
      most={most_stroll}
      amount={@habit.stroll}
      on.move={studio.adjust(weaver, Habit { ..@habit, stroll: value })}
    />
    <Dial
      title="Slack"
      label="{weaver.title}'s slack"
      least={0}
      most={most_slack}
      amount={@habit.slack}
      on.move={studio.adjust(weaver, Habit { ..@habit, slack: value })}
    />
    <label class="lob">
      <input
        type="checkbox"
        aria-label="{weaver.title} lobs it high"
        checked={@habit.lobs}
        on.change={
          studio.adjust(weaver, Habit { ..@habit, lobs: checked })
          studio.settle()
        }
      />
      "Lobs it high"
    </label>
  </div>
}

view Dial(title: Str, label: Str, least: Int, most: Int, amount: Int, on.move: Int) {
  <label class="dial">
    {title}
    <Slider
      label={label}
      least={least}
      most={most}
      amount={amount}
      on.move={on.move(value)}
      on.finish={studio.settle()}
    />
    <span>"{amount}"</span>
  </label>
}
