// The survey takes a day, and each stretch has the light of its own hour.
import ./color { Color }

pub table Light | sky: Color | mist: Color | far: Color | near: Color | sun_height: F64 {
  dawn          | 0x6f7fb8   | 0xfbd3c0    | 0x9a8fc0   | 0x1f2c4a    | 290.0
  sunrise       | 0x6aa9cf   | 0xffe8bd    | 0x8fa5c4   | 0x16383f    | 330.0
  morning       | 0x4fa8d8   | 0xe6f4ea    | 0x79aec8   | 0x0f3d36    | 375.0
  noon          | 0x3b95d6   | 0xdff0f5    | 0x6c9fcd   | 0x14402c    | 410.0
  afternoon     | 0x57b0bd   | 0xfaf0c8    | 0x7fb0ae   | 0x1e3d28    | 370.0
  golden        | 0x4f9db0   | 0xffdfa0    | 0x9d9fae   | 0x14353a    | 325.0
  sunset        | 0x7a5c9e   | 0xffbf8f    | 0xb07898   | 0x2a1d3f    | 290.0
  moonlight     | 0x131c42   | 0x8299c6    | 0x44578f   | 0x0b1330    | 380.0
}
