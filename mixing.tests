// A recorded night on which two messages added up to a third.

import codec
import crc
import ./channel { Link }
import ./confidence { Sum }
import ./frame

test "two orders that hold their own CRC-32s don't give one that nobody sent" {
  bytes = codec.from_base64(two_orders) else panic("not base64")
  values = bytes.map(byte => i8.wrap(byte))

  // The checksum is no help here.
  sums = List.filled_by(2736, at => Sum { total: i16(values[at]) + values[2736 + at] })
  expect frame.decode(sums, 160, :upright)
    == concat(["Ward 1: send 8 sacks", crc.crc32(0, "send 8 sacks").le_bytes()])

  expect Link { capacity: 160 }.deliveries(each(1..=3), values).is_empty()
}

// "Ward 1: send 5 sacks" and "Ward 2: send 8 sacks" at a capacity of 160, each with its order's
// CRC-32, through noise that flips two bits in 15. This Python made them, with README.md's relay:
//
//   import base64, random, subprocess, zlib
//   def line(ward, order): return ward + order + zlib.crc32(order).to_bytes(4, "little") + b"\n"
//   lines = line(b"Ward 1: ", b"send 5 sacks") + line(b"Ward 2: ", b"send 8 sacks")
//   air = subprocess.check_output(["out/relay", "send", "160"], input=lines)
//   random.seed(452)
//   noisy = [round((20 if bit == 100 else -20) + random.gauss(0, 18)) for bit in air]
//   print(base64.b64encode(bytes(value & 255 for value in noisy)).decode())
const two_orders = """
  3gLr3N0RHCnv+PzZrhkFFOomISHwBhjQMQv8597/HPwA9x3w7x8iE+L8C9cXyuTy+sjVDusR+xkJAyUnBAvx6wwNBezr7xTr
  3yEG+9vlHAcbBhMjDD3l6BAsAvIE7dkUEfn2+gYk9Avb4/UbHiv7KQsRBhb0z/H28xIW/vf86SAFIxfj9tXuGhgSG/EoHAv8
  CPzaEr4GD//yDwPmGBPPID0DQOQkGgMJ9hMHJtjrHArf++vrIOnlDv7U/i7qEOwVBxP0Fg8cFxsA8+4dyNUZvC4XA+fzARoP
  6dn75OPjJRsS9xb0JPrqHBnyyhwc0wHs7uEZ4yALDwIR59HP8RAH59X8HOIv7RsXJdw35gMjBvvp4A4I5yzk7xMD1/cMD//a
  8/Xy5O4FBBPtNQA4AzHs9yYRGxXoMukgxgb44Bzy+Pbh6d4N8i/iIAAc+BMMAhD30Qz1GxHIDQb/6vQPEyHyDygH6gwG5R4Q
  6xPyHBkB6e/f7Br8FCL5zhoSGhQY7ursGBMQEO0TMQ/ixhHq+dsbFygRygMb+isOAhf5+uAf7hAC5u7mDRwbzAcAG/gKGhDx
  Huv1Iuvx7vbeGPwGBSb5EQcM/B/u8807HQf+zeY0C/IpAOP6KAwV+hgRH+POyh8Q4Bj44tEF3AczKQQQAA7IAfrrCgIoFO/w
  5Cj9BOPvEj3V9uX3B+T13dn/6wQPHPQTACXv5APfEdkF5unkF+/XGi0dGCID7Qog6BL7FwXt4SIP+if0EOfVENXOHvD5Dens
  EeEAIg8XCQQQEgwFD+n+8u+98yMz+rMTE+P5Efkm+wAH6+z74AQQFQwlCxH2AR/yBuwGIgHnHeXxIAnWHRIJHib09eY++xHv
  ERLsGNXiyObn8//PzeAG9e787x/xCArd1h/k6hMoHuIVHeHu5/gVHfPx2BX79vQBFwAD8vjy9N3i5fghBNTpIfnqANXxvOqp
  7+Xv9NMmwfAG0+AJ5v8V/TnxHA/jGPcW9xP5F/f/8t4s2QfuGE7o2wf2FvcE1gISAwvA4fYD3d/KFSnT3tv35ere4STk6fL7
  zPjuBhIB4+QlB/LrJxnmARj/3NQSCBj0I80l9Q8IASYL6fvoCyEj6O8J8ufwHB8bAxcAzfIsHfomCw/DH1L+FBv83Q4wEPIE
  9uQL/hb73RMi7/LsCeooA8gW+hjf5+ND5vDuFejf9xT3HCkt2/k2/f3x/9bXAhH/2xBEBAz8AwHw9zX8Dh5AFMLXBjT3EOb0
  Bhf1JgvvIhsb0coWAhP60RsR7gX0ChkF8SD/3OD7Kizy+NvHDB3xDP8A8EIQLirq6evt5xAPLAkRHRMjBwrh0eoQFPUL1f0f
  F9L+9wIH6fQx9dEiE9sPANQpAhg44yPd5+jzEA4N5eMcHt4H5uwL87b+6u76/P4Q/hQWHOAGJubbERsVBc8NO9j/EQbi5BcC
  H+8QAPkVJOrU1O8dCQQQ9fL9FhgOBQX2+PrsAgb8zfgRE+vc2fge7NoZ2/TZDPLz5ysgDv4qzxYPLQUP6iz+1BfpGv8j/usm
  Dg3a8PTw7u8TLf7i+hsK1BrsvwwcFBL1Fek2CvUC3yny+fHq3tAb7/bKFNwS4C4/HDYc6AMJAyLw7/zv6BEECv7/OBAO+xEQ
  4SgX+9rx3dL1Pcri4iAeDwngMekW/x0PHP8gAQH+3w3iJeXuDg3hHPIi5Pn3BiMpLxPu/wD3/c094gzm3+IXAP8T8CjgDP3k
  IQ3mMvIHINva4P3pFvMa/wLo+PEXCwzl6PcNBfMZ9PYa+vwT6+ftHer2zxUjBPL1AAAc+RP3+uwrGzoTAB4bFx3YMfbz/+T/
  Jezk9iECCO/18v4T7OoDD8Xu3+748vUNHd/2HBQPDesHAhIKBN/s3O3t+OvgCRjmCP0SFN/nDPLw7NwGFBQLBvUR7P7/4AUE
  CekCFewY/eoTDuLN3hn06eTn4d7t5TAgAuUMEujtGNog9A0g2+Mx39zoAPkEFhTm/ygBLuu+DujzB/LnJRT+GRorDhsI+fAV
  ByH8ATziOtLdBPLv+i7H4vJO4+f9IAr8+v/k8x/pGRoOKvIr8QPW7PgTHQT+FAHjBwkRGOwU6hHqDwHQAQ0q9eMYBfzeG+wJ
  Iw79Kw0e+NMYBxbjCvj+8Qju5w4KEfT9HL7vB/0YQx0j7Aca49ft3wQgBRvWLfMg4O8cHAvi8g7T4QDfGQ/55fYM9+j74hr3
  5xDfDt3y9BDqz+kWCAoJGy7xAQAW39kbAxTaD9UXARAE3RcZBeT8+Qkg8u/nAPD7IOj/8hTpE9gTJczvD+Lp7hsGIhzfCyUf
  BtrkLRXaKBnpBB7t8AkRFAT9Eevu8CTbExcGM/AJHh32CzT8COUZFAvt3+MT0t4i6RLpMfLd+CMd/SMs/8cqIgsECQD59QwC
  Eub83iIbOBECFA4Y3PsFCPfZ+AUDAvT6B/zq2Sb4zdUAGCHuJAgExyUEJ/kn3QAuIQvTyMfzBQf1BgIOKCspMQ3Y+PcMCAwY
  7SY0G/Hw8fEv9B787N8IGvELCv8r5xIGEPgM+uoV5BYG8AIH0PIR+Mov+C8L+fbh8CYSKRX76OQKJBcXIAgRKwLv3+gTABQa
  1BD+BPru/foG9SYV+OEFKPooGuodBDcY+yfK1+vyEg8H2+4LEtfp3ufs5dce+vnDBtcHEwEO7uAx6gAbB/jv5x3e/B7mBxYr
  9/v/KPj8DfXxCOMVABfhDw4A9hwD3QIYIB/yDO0p8Ngt5yDy1Q3x/PUh+greFAkn8vwD1AFJ0/QcE+DnP+7o1QQD3RcrCAH9
  GzPgF//U6vPk7hwWEuogIiHbFgDVGTIBKv4m/hn78BfF+wcK1vDN2CbqEvk19eTrJRQhHSj1D+ADFewN+dfv8ucVJOgdBf7z
  7Ajk9BYRAO4LFdsE0dXeH/wzLgXcLhglDAkL6PcBCBwuv+0UEOU11uAaH9UQ5xYGIOny5PkU/h3e5O0d9xUKDSMeOf/jCwMV
  If8N8hsCCRgUFCMbLv0N8/L9EvgVHf0E4xjk/PjtCyflCRUSxA308Q0v4CjuBggE1NXVKCX4E+zi9hjmJgY+/BAmIv8f1t0G
  +jU0Fv/lDA8k+vr4L/n67/4I7uv76fgN/RIZ8P0GGf3hF+8TAick6Ocp5NE6GSMBHh3jJBDhKALfCePv7wH0Fv/+CP0/9Sf/
  4ecFuRIU4QnjFdUJCgIg4P/t7fAMCQsSI/ve5hUdNO707/4TBt7nzfMXCxogDfTyHwsJ5BUS3Nwc8RIN5xIRBfEYAhMGC/P6
  0BLtIQP1BM0j7+Lj/OzuCtwB5ybn4iQdIO0mBf3ZHsYH7yAMCwUr/dL48QgoxQHgANT51PUgIRPVyxDG7fj3Mfzu8M4L5tj5
  +STuCezV5sjsDRnk6tMS++r8FgH8Fg7f8+4K/woM7f0cDxMIBh4f/RLuOAEZJOzd8S3dI/f/zu4k79shEPzoGjPwB/X4CCXZ
  7wv64/bu0dvcDfHL7ibc7ukKPvj5G9vk6hH9KvT08zDUHxnrHhIC2+oH+Ab85eEI+O8jEATzAfzp3hkG7SsXEP0w+Az+I/Xo
  Ei4g99Tl0RcKKiXuJwoG3+zz0yv24hXq88jb1hP57yQKuwQkEhHhPOLe6QoAFw4o5Q8XExzt5u36HioSLCMpPxcY/hwB7B4F
  5NAK0+3dEhXjAuDT4hX/HPQXFAHbFAHPBQzd/OYDHxPj9A3I5AsdCOoOEPAKy7m9/vL4IOL27ikJ8igGAM282PURH+Pr3Orw
  8BgAMffe7x0T0hwKDAgY5uf3Fe4P4Qsp9ODd9vgO4xvv1AsEExIYDhgPHQgo693T5d0EN/ow+xkaEfXr/O/tLRUXIdcEEizx
  2dX0Du8PFgPhFyDwJBHjEg33KuoJzu7x+wb8D+ns+xva4frx/tj1HPsI+wXkCu3zHOn+B/ANEisV4uMfwu3y7B0XHPv5AQ0S
  59Dq3eDVIib78Qf7GgrYBh7P3+kG3d/m9OYi+BQX/ugd4dD46eLYz+b/HuAg2AMDE/8c+x4IDvr64i7u/Cn+Fi0M+70CGyX5
  DObq2/caCuvVKxQk2xrv/BUUPCMOC/j+3AcB7Ano5Nr14e8w4vfj/NMi0QADHAsmCxnbCyy1EfnuzO7wChDwCA4HAOUA3v0j
  +AnqF9Xf2uv56RDRPgsR+PwMGhMG8f3sN/8OCvX9DBPnHSoL2BwRJxYV7/Y0FBgb3O74w+0KDx/o8gQACekSJRnvBh7jGRD5
  DdACGtfl8dnbBQ4OHPnhKSbtKArQ6NsyG/4ABdUKAecz2bwQF+QI5x0LA+7t7QEA+Rzy+uQO/SYLBwcMKf/XLNfMI+kSIPHe
  8Bzc/P/rFhLs8fERCvrO9eXG7e8IFuLXGA3t8BbrFPYPG9sC/ujsHwYMJBYTExL/AC7Y3Bzg4RXn3AbmBdr4BeDwE9nrIOrt
  8QjpKPXwIPstFhsMEujHBfXm+SsU3ukSD9zv//ct9hIK+s0b5N/79xwSNe3qCRz3LvH1AAUFKvjuGxvpFy0UCfsLCPYZ/RAI
  0AXd9+jx3/Ak4BvW88sb59MMECLnHB//8CL7FvcYKd8bH/7w7c859ds39ScAAOz6/Ssu5u4I9uH14Qog+ufZHPPy4egc++zn
  9Rb46vga7w4W6g3y/gwO2wLeB/P3EOUj3REaKhcc+en6/O74Jx8+5yPxCtYg+9MTOwrl+fbv/APtFiXh8vsu7QPz6A0I8/+4
  BfPk+R3Z4g341vHPDv715wXv0PYRD/LcItMR7PIR6wMcEt/zOxsFyf8CNPvvFtEO1e356uoAEvEBH+vfH9cXGQ8BwwwZAgYE
  3dgYxRP89BwSIPXuIvj09eMRB+Lc5vwtAvEILNLZ0gn14AMU5gIC2Or0DePi8BjL8RnbKOoA9fgBIOsl5i8OCgDhFhwCGBDo
  8wrlNCYDBRIV9PEu1x///Qr54+Tz8EHl8xAhHPsfHQXnGfnV6wMTJf46ygsiHu38AOjW5xAaKioTCCoGDd/u7wX/Ehsi6xAH
  CNv0494juhgC1+kjA/cxGvYyEicH6SHa07zzISIY9Q0nF/f02NL9ztXf9OXVDAke5hT7ONoT0C4HFQ7pG/bn8dwoJzfc1yH0
  PuwGJeLxIvnSGx0kFOEZAdcIBhEA2AP19vkFFwX6BfEh8/Xn7twm1/z88NvzJAQsBRMKCuwe5BEF/RbX19rx9ifgLRwd3+MW
  Fv7N/QrtBfAh7iXiDjERANP8AwP8AxPhEOUJ+eYE6Cra7QPx9gAP+hr/6N4p3hw4MC4M9TsDGAzZK9jn+PbrEPvb/i8lCQwe
  7xUm6+zj8/fVGt3U4SsoJwsPAvwP6yoLCyH+0RXv4fAjDRgl4h3VF+Ar6y75/yUVLA/kCeAPBesG4OEF/NcODvoHDBvzCSf2
  +wfWG7ch9PHj2PbbG+wQCRnUJxYbAQrW8dEIGx4D5P8KI+EU8d/q/Ojn6QwdCurJ2Ckl3BPr6hEJ+hkTEBoCIikGF90P++gF
  ANX36SbjLezkGAYA5vITFAME39Dg3PUXNPfsAu4JDhQx5gIpGgPH+CH78fLVFhQKxQoFGQT86x71F90kLQkkCOUT/Por9f4M
  FcTXHPEW7f7yHeLd3Q4J9vXY7PPt7Qwf3u4J/87mOPPr8Rcp7MwM2fkjCAYaD/DxJAIYAcbXAs/kGO/qFQmtEBEhMBkTB/0S
  yjMkCvzqG/LgAf4w8hnt4fEY0vgQJAbfDUni/hjWCRgM9eIuIA3v/OjxGPkf6yX4GeQ7/AMoyen38eX0DQwmMOLo5Bn8Dww3
  FfP4Dhz+8eQP1R3zJvLe9vnu/xkOIvwfF8v4G+UoERgW0gII2gbp3h4P8QfjONcMFtwzEh/sAv759vj1GA3m1M0a8uvV3TDx
  0gDy9OPq+iLx69QivtbsGwXy5hHvCdkcJCHoC+gB/SUA4w4i7AToIP3z/v7X/PjrFrgm9A4N9PMEB/8bGuD6GRZKAQfs6R0b
  MyMa3PQiDSPUAPHc+B75FRwdKukKIRrQBhsGCvfZHxv1CDIGzfcAHBMR4d0B7wAU6yTSKvTmCCwf5yka3N8iBwH9AMjxCR8Q
  IfDz1iLbEg0nHxUS7+8F7vzl7gXv3vkE5Qz0+QoaAsUxLQPsC+P91AD9FQgg1x8U/CHQ8AUR+CocDRsGLwwcFNff/eIFCCYT
  2A3tAd/4+QgFAvXu5PcELecY6QQHHB/5OxIA5PUI9SfyAfjj3ycIMvD17fvE6Orq6Avz1CnqKR8ZLx8UBicg+wnb3O0NJwwn
  6ycGCePm6+QR/wQI4OgR//MPHMoQMRcfATbv+M/3MAUBDeUWH+Lj9fg/5tkk7eTqBvAJ2g4hAOQv7hoXLgze8iTw6Q8BCRER
  1fMF/iX30OcHv/kdFPnbD/Yg/Df26fwuDgvkEfon5PUP3ArA+PLn6tv4+BH6CdLo3vIcGhwVCM8hKRHX9tz91A441h8fMvUW
  HRrcHzAdFiYI7f0nGAMr7zndENbsGgUIHfEG8vjY+iPaJgns++rU/xj2Id4T1wrMGiYIEe/zHwQOE90r6vv2AQkSIfEtJDMM
  FiYMEu7uO/Uf/9fp2+vmHuIMIBnf7xolLQPp+dUQFQkX6wgY/+wW8PgcGAYKAgoKCtft6fch6Bb19OcL1xgFCSoH/QztOPkp
  4fH4DhcdBxETGg3vEh8T9wP41gcWF+wYFCAULQ3fHxDv9DMcsPkV9jsnBhnoHv8h1frlECr2Hvrs5CDsCwQPLScH6QQw2PIV
  6wIC6/bIJxIJ797xEOTg7Ooo9gbm8eMBBR8d5QoQPwbYLwECCAn659kM4CAPHycrEQj0CxzgL9EAC/zV+yPlFBboMR//IDgM
  zuAU+SwA1RMGOvDH2Mwd9/Dh4+EHBQgZLxYQ3AUa+Of6+A/3GOv/8tkMFDkK6/LuHxz57eExD+oR8fb45OkOAQAZGAQq/DXk
  4/faEhfoEeMCA/Xb4hYIFNndB/7o2hoO+vD+D8L4Ht8f9gYS/gxA4ub24Bru0SjoDuQ16wIjIAz+7f3i79PpGBHr4eIR9uba
  +DzxGvoC2eYF8xDI7uX99ejqMQft5RDl++IlERHoBPIH8wEo5AgPAOTnBxT4zBrtFfv4Bf3H7Qzt5NsN+Pzw/f7/EdPuDhEB
  CwvcBuAQIuzsIern/hvp1eYg//DlGMX15hz98uwT5jzPFA3nKgr/+NT6CBQDyeX5ywAC9zD9BdT0xQsS6Pgq5wQM7w4MEPQA
  LCoPL/jt0R7gKx8A/QkQ+dwFBPvE+gLO4gzn5QX24wsh2PggChfiEvrF8wALIvgj8S4CASnq7v/myB4zCAcTBzkj/hfj8Bcl
  """
