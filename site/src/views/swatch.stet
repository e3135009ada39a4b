// A key to something that's drawn on a canvas. It takes the drawing's own color, so they can't
// differ.
import ../scene/pen { Color }

pub view Swatch(color: Color) {
  <i class="swatch" style.background-color="rgb({color.red} {color.green} {color.blue})"></i>
}
