// Writes the load that it was tuned on, a laboratory's day, into the current folder. It's in C
// because Python takes minutes over 18 million triangles. Build it with -ffp-contract=off.
#include <math.h>
#include <stdint.h>
#include <stdio.h>
#include <stdlib.h>
#include <string.h>

typedef struct { double x, y, z; } Point;
typedef struct { int v[3]; } Triangle;

static double uniform(void) { return drand48(); }
static double gauss(void) { return sqrt(-2 * log(1 - uniform())) * cos(2 * M_PI * uniform()); }

// A molar about 10 mm wide, with four cusps and a scanner's noise.
static Point molar(double down, double turn, double noise) {
  double radius = 5 + 0.9 * cos(4 * turn) * pow(sin(down), 2) * exp(-4 * pow(down - 0.7, 2)) -
                  1.2 * exp(-6 * down * down) + noise * gauss();
  double across = radius * sin(down);
  return (Point){1.5 + across * cos(turn), -2 + 1.1 * across * sin(turn), 4 + radius * cos(down)};
}

static Point rounded(Point p) { return (Point){(float)p.x, (float)p.y, (float)p.z}; }

#define NORMAL(T, a, b, c, from, scale) { \
  T ux = (T)b.x - (T)a.x, uy = (T)b.y - (T)a.y, uz = (T)b.z - (T)a.z; \
  T vx = (T)c.x - (T)from.x, vy = (T)c.y - (T)from.y, vz = (T)c.z - (T)from.z; \
  T x = uy * vz - uz * vy, y = uz * vx - ux * vz, z = ux * vy - uy * vx; \
  T length = sqrt((T)(x * x + y * y + z * z)); \
  out[0] = x scale; out[1] = y scale; out[2] = z scale; }

static void normal(int recipe, Point a, Point b, Point c, float *out) {
  if (recipe < 4) a = rounded(a), b = rounded(b), c = rounded(c);
  if (recipe == 0) NORMAL(float, a, b, c, a, / length)
  else if (recipe == 1) NORMAL(float, a, b, c, a, * (1 / length))
  else if (recipe == 2) NORMAL(float, a, b, c, b, / length)
  else NORMAL(double, a, b, c, a, / length)
}

static void write_crown(int number) {
  int wanted = number % 15 == 7 ? 1000000 : 100000 + 300000 * uniform();
  int rows = sqrt(wanted / (number % 2 ? 4.0 : 2.0)), around = wanted / 2 / rows, count = 0;
  int recipe = number % 3 == 2 ? 4 : number / 3 % 4, cut = number / 2 % 4;
  int is_shuffled = number % 5 == 3 || number == 22, color = number % 14 == 5 ? 1 + number / 14 % 2 : 0;
  double noise = number % 7 < 5 ? 0.001 : 0;

  int top = rows * around, bottom = top + 1;
  Point *points = malloc((top + 2) * sizeof *points);
  for (int i = 0; i < top; i++)
    points[i] = molar((i / around + 0.75 + 0.5 * uniform()) / (rows + 1) * M_PI,
                      (i % around + 0.5 * uniform()) / around * 2 * M_PI, noise);
  points[top] = molar(0, 0, 0);
  points[bottom] = molar(M_PI, 0, 0);

  Triangle *all = malloc(2 * top * sizeof *all);
  for (int j = 0; j < around; j++) all[count++] = (Triangle){{top, j, (j + 1) % around}};
  for (int a = 0; a < top - around; a++) {
    int d = a - a % around + (a + 1) % around, b = a + around, c = d + around;
    Triangle cuts[3][2] = {
      {{{a, b, c}}, {{a, c, d}}}, {{{a, b, d}}, {{d, b, c}}}, {{{a, c, d}}, {{a, b, c}}}};
    memcpy(all + count, cuts[cut < 3 ? cut : uniform() < 0.5], sizeof cuts[0]);
    count += 2;
  }
  for (int j = 0; j < around; j++)
    all[count++] = (Triangle){{bottom, top - around + (j + 1) % around, top - around + j}};
  for (int i = count - 1; is_shuffled && i > 0; i--) {
    int j = uniform() * (i + 1);
    Triangle moved = all[i];
    all[i] = all[j];
    all[j] = moved;
  }

  char name[64], header[80] = "a made-up crown";
  sprintf(name, "%02d-%s-cut%d-recipe%d-color%d.tri", number, is_shuffled ? "shuffled" : "swept",
          cut, recipe, color);
  FILE *file = fopen(name, "wb");
  fwrite(header, 80, 1, file);
  fwrite(&count, 4, 1, file);
  for (int t = 0; t < count; t++) {
    Point p[3] = {points[all[t].v[0]], points[all[t].v[1]], points[all[t].v[2]]};
    float floats[12];
    normal(recipe, p[0], p[1], p[2], floats);
    for (int k = 0; k < 3; k++)
      floats[3 + 3 * k] = p[k].x, floats[4 + 3 * k] = p[k].y, floats[5 + 3 * k] = p[k].z;
    int shade = 16 + 2 * p[0].x + 2 * uniform(), tint = 12 + p[0].z;
    uint16_t tag = color == 1 ? 0x8000 | shade << 10 | tint << 5 | 20 : color ? lrand48() >> 16 : 0;
    fwrite(floats, 48, 1, file);
    fwrite(&tag, 2, 1, file);
  }
  fclose(file);
  free(points);
  free(all);
}

int main(void) {
  srand48(1);
  for (int number = 0; number < 60; number++) write_crown(number);
}
