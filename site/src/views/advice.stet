// The night's advice, in a strip under the scene.
import ../rules/advice { advice }
import ../rules/night { Night }

pub view AdviceStrip(night: Night) {
  live current = advice(night)

  <div class="advice-strip" class.urgent={@current == :smoking}>
    <p class="advice" role="status">{@current.text}</p>
  </div>
}
