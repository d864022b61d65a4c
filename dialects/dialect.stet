import ../color/hex { ChannelOrder }

// A platform's notation: CSS, WPF's XAML, Android's shape drawables, or Flutter's Dart.
pub table Dialect | order: ChannelOrder {
  css             | :alpha_last
  xaml            | :alpha_first
  android         | :alpha_first
  flutter         | :alpha_first
}
