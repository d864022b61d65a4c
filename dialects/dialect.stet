import ../color/blend { Blend }
import ../color/hex { ChannelOrder }

// A platform's notation: CSS, WPF's XAML, Android's shape drawables, or Flutter's Dart.
pub table Dialect | order: ChannelOrder | blend: Blend {
  css             | :alpha_last         | :premultiplied
  xaml            | :alpha_first        | :straight
  android         | :alpha_first        | :premultiplied
  flutter         | :alpha_first        | :straight
}
