//! Calls the crate directly, as a larger theme builder would.

use stet_tint::{convert, read_color, stet, write_color};
use stet_tint::{Color, Dialect, Gradient, Loss, Options, Problem};

const DIALECTS: [Dialect; 4] = [
    Dialect::Css,
    Dialect::Xaml,
    Dialect::Android,
    Dialect::Flutter,
];

#[test]
fn every_level_of_every_channel_survives_every_dialect() {
    for level in 0..=255u8 {
        let color = Color {
            red: level,
            green: level.wrapping_add(1),
            blue: level.wrapping_add(2),
            alpha: level.wrapping_add(3),
        };
        for from in DIALECTS {
            for to in DIALECTS {
                let source = write_color(&color, from).unwrap();
                let converted = convert(&source, from, to, &Options::default()).unwrap();
                assert_eq!(converted.losses, []);
                assert_eq!(read_color(&converted.text, to).unwrap().0, color);
            }
        }
    }
}

#[test]
fn a_refusal_arrives_as_its_own_type() {
    let gradient = Gradient::read("linear-gradient(red 50%, blue 0)", Dialect::Css, None).unwrap();
    let Err(stet::Error::Failed(problem)) = gradient.write(Dialect::Android, None) else {
        panic!("Android has no room for a hard edge");
    };
    let expected = Problem::TooManyStops {
        needed: 4,
        allowed: 3,
    };
    assert_eq!(problem, expected);
}

/// The shortest repeat that a position can express gives the most stops that a gradient can have.
#[test]
fn the_largest_gradient_is_written_and_read_back() {
    expect_largest("repeating-linear-gradient(red, blue 0.0001%)", &[]);
}

#[test]
fn the_largest_radial_gradient_is_written_and_read_back() {
    let source = "repeating-radial-gradient(red, blue 0.0001%)";
    expect_largest(source, &[Loss::RadiiTiedToBox]);
}

/// Every repeat ends in a transparent stop, which XAML and Flutter get in red.
#[test]
fn the_largest_fade_to_transparent_is_mended() {
    let source = "repeating-linear-gradient(red, transparent 0.0001%)";
    let gradient = Gradient::read(source, Dialect::Css, None).unwrap();
    let mut expected = gradient.stops().unwrap();
    assert_eq!(expected.len(), 2_000_000);
    for stop in &mut expected {
        stop.color.red = 255;
    }
    for dialect in [Dialect::Xaml, Dialect::Flutter] {
        let converted = gradient.write(dialect, None).unwrap();
        assert_eq!(converted.losses, [Loss::Unrolled]);
        let back = Gradient::read(&converted.text, dialect, None).unwrap();
        assert!(back.stops().unwrap() == expected);
    }
}

/// Nothing shows anywhere, so Android can take all 2,000,000 stops as one color.
#[test]
fn the_largest_transparent_gradient_is_joined_for_android() {
    let source = "repeating-linear-gradient(#ff000000, transparent 0.0001%)";
    let gradient = Gradient::read(source, Dialect::Css, None).unwrap();
    assert_eq!(gradient.stops().unwrap().len(), 2_000_000);
    let converted = gradient.write(Dialect::Android, None).unwrap();
    let colors = r##"android:startColor="#00ff0000" android:endColor="#00ff0000"/>"##;
    assert!(converted.text.ends_with(colors));
    assert_eq!(converted.losses, [Loss::Unrolled]);
}

fn expect_largest(source: &str, flutter_losses: &[Loss]) {
    let gradient = Gradient::read(source, Dialect::Css, None).unwrap();
    let stops = gradient.stops().unwrap();
    assert_eq!(stops.len(), 2_000_000);
    for dialect in [Dialect::Css, Dialect::Xaml, Dialect::Flutter] {
        let converted = gradient.write(dialect, None).unwrap();
        let mut losses = vec![Loss::Unrolled];
        if dialect == Dialect::Flutter {
            losses.extend_from_slice(flutter_losses);
        }
        assert_eq!(converted.losses, losses);
        let back = Gradient::read(&converted.text, dialect, None).unwrap();
        assert!(back.stops().unwrap() == stops);
    }
}

#[test]
fn a_radial_gradient_gives_its_center_and_radii() {
    let source = "radial-gradient(closest-side at 25% 50%, red, blue)";
    let gradient = Gradient::read(source, Dialect::Css, None).unwrap();
    let radial = gradient.radial().unwrap().expect("it's radial");
    assert_eq!((radial.center_x, radial.center_y), (0.25, 0.5));
    assert_eq!((radial.radius_x, radial.radius_y), (0.25, 0.5));
}
