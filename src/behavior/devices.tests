// Simulated crystals. A test knows every true time, and these say what each device shows then.
import /src/counter { Counter }
import /src/units { second }

// True times and delays are in nanoseconds, unless a name says otherwise.
pub const us = 1000
pub const ms = 1_000_000
pub const quarter = 250 * ms

// It showed `start` at the true time `booted`, and runs `ppm` fast.
pub data Device { name: Text, hertz: Int, bits: Int, ppm: Int, start: u64, booted: Int = 0 }

pub fn Device.counter(self) -> Counter { Counter(@hertz, @bits) }

pub fn Device.period(self) -> i128 { i128(u64.max_value() >> (64 - @bits)) + 1 }

pub fn Device.tick(self, time: Int) -> u64 {
  ticks = (i128(time - @booted) * @hertz * (1_000_000 + @ppm)).floor_div(1_000_000 * second)
  u64((@start + ticks).floor_mod(@period()))
}

// The camera's counter wraps at 5 s. The imu's wraps every 2 s, and the rig's every 14 s.
pub const cam = Device { name: "cam", hertz: 1_000_000, bits: 32, ppm: 45, start: 4_289_967_071 }
pub const imu = Device { name: "imu", hertz: 32_768, bits: 16, ppm: -120, start: 9 }
pub const rig = Device { name: "rig", hertz: 19_200_000, bits: 28, ppm: -20, start: 77 }
pub const host = Device { name: "host", hertz: 1_000_000_000, bits: 64, ppm: 3, start: 1 << 63 }
pub const usual_devices: List<Device> = [cam, imu, host, rig]

// These have laps of minutes or more.
pub const wide_imu = Device { ..imu, bits: 24, ppm: -50 }
pub const wide_rig = Device { ..rig, bits: 40 }
pub const wide_devices: List<Device> = [cam, wide_imu, wide_rig, host]
