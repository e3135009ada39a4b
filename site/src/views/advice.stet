// The night's advice, in a strip under the scene.
import ../rules/advice { tip }
import ../rules/night { Night }

pub view Advice(night: Night) {
  live current_tip = tip(night)

  <div class="advice" class.urgent={@current_tip == :smoking}>
    <p class="tip" role="status">{@current_tip.text}</p>
  </div>
}
