// The settings, beside the canyon.
import widgets/tabs
import ./design { Rounds }
import ./fillings { Filling }
import ./mixer { Mixer }
import ./palettes { NamedPalette }
import ./pattern_picker { Patterns }
import ./spaces { Shape }
import ./studio
import ./tile { why_tile_is_long }
import ./weaver_card { WeaverCard }
import ./weavers { Weaver }

const round_choices: List<Rounds> = [2, 3, 4]

table Topic | title: Str {
  weavers   | "Weavers"
  dyes      | "Dyes"
  fillings  | "Fillings"
  repeat    | "Repeat"
}

pub view Panel() {
  var topic = Topic.weavers

  <aside aria-label="Settings">
    <Patterns/>
    <tabs.Tabs
      id="topics"
      class="topics"
      aria-label="What to change"
      items={Topic.all}
      selected={@topic}
      on.select={@topic = value}
    >
      view label(item) { {item.title} }
    </tabs.Tabs>
    <tabs.Panel id="topics" class="topic">
      match @topic {
        :weavers => <Weavers/>
        :dyes => <Dyes/>
        :fillings => <Families/>
        :repeat => <Repeat/>
      }
    </tabs.Panel>
    <Tally/>
  </aside>
}

view Weavers() {
  <section>
    <hgroup>
      <h2>"The weavers"</h2>
      <p>"A stroll is the paces between catches. Slack is counted in hands."</p>
    </hgroup>
    <div class="weavers">
      for weaver in Weaver.all { <WeaverCard weaver={weaver}/> }
    </div>
    <p class="route">
      for turn in 0..=6 {
        weaver = studio.design.route.thrower(turn)
        if turn > 0 { " → " }
        <span style.color={weaver.color}>{weaver.title}</span>
      }
    </p>
  </section>
}

view Dyes() {
  <section>
    <div class="setting" role="group" aria-label="Dyes">
      <h2>"Dyes" <small>{studio.design.palette.named()?.title else "Your own"}</small></h2>
      for named in NamedPalette.all {
        palette = named.palette()
        <button
          class="plain dyes"
          aria-label={named.title}
          aria-pressed={studio.design.palette == palette}
          on.click={studio.set_palette(palette)}
        >
          for vat in 0..6 {
            <span style.background-color="{palette.color(vat).css()}"></span>
          }
        </button>
      }
    </div>
    <Mixer/>
  </section>
}

view Families() {
  <section>
    for shape in Shape.all {
      <div class="setting">
        <h2>{shape.title}</h2>
        <div class="segmented" role="group" aria-label={shape.title}>
          for filling in Filling.all {
            <button
              class="small"
              aria-label="{filling.title} for {shape.many}"
              aria-pressed={studio.design.fillings.in_shape(shape) == filling}
              on.click={studio.set_filling(shape, filling)}
            >
              {filling.title}
            </button>
          }
        </div>
      </div>
    }
    <p>"A space that's too narrow has a dotted line, unless its family is plain."</p>
  </section>
}

view Repeat() {
  <section>
    <div class="setting">
      <h2>"Repeat every"</h2>
      <div class="segmented" role="group" aria-label="Repeat every">
        for rounds in round_choices {
          <button
            class="small"
            aria-pressed={studio.design.rounds == rounds}
            on.click={studio.set_rounds(rounds)}
          >
            "{rounds} rounds"
          </button>
        }
      </div>
    </div>
    <p>"In a round, the shuttle passes through all six pairs of hands."</p>
    if why_tile_is_long(studio.design) is some(why) { <p>{why}</p> }
  </section>
}

view Tally() {
  <div class="setting tally">
    <h2>"In each repeat"</h2>
    for shape in Shape.all {
      <span>{studio.shapes.count(found => found == shape).with_noun(shape.one, shape.many)}</span>
    }
  </div>
}
